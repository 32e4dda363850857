// The buttons and the keys that take back a stroke, and put it back.
import icons { Icon }
import widgets/shortcuts
import ../rules/history { Kind }
import ../session

type Way = back | forward

const commands = [
  shortcuts.Command { id: Way.back, label: "Take back", keys: "mod+z" },
  shortcuts.Command { id: Way.forward, label: "Put back", keys: "mod+shift+z" },
]

var listener = shortcuts.Listener()

table name_of(kind: Kind) -> Str {
  :piping  => "the piping"
  :melting => "the melting"
  :scrape  => "the scrape"
  :swap    => "the swap"
}

// Keys with nothing to do are left to the browser.
pub fn key_down(event: KeyEvent) {
  match @listener.press(event, commands.filter(command => stroke_for(command.id) is not none)) {
    some(:back) => session.take_back()
    some(:forward) => session.put_back()
    none => {}
  }
}

fn stroke_for(way: Way) -> Kind? {
  match way {
    :back => session.offer.take_back
    :forward => session.offer.put_back
  }
}

pub view Strokes() {
  <div class="strokes" role="group" aria-label="Strokes">
    <StrokeButton label="Take back" stroke={session.offer.take_back} on.click={session.take_back()}>
      <Icon name={icons.undo_2}/>
    </StrokeButton>
    <StrokeButton label="Put back" stroke={session.offer.put_back} on.click={session.put_back()}>
      <Icon name={icons.redo_2}/>
    </StrokeButton>
  </div>
}

view StrokeButton(label: Str, stroke: Kind?, children: view(), ...button) {
  <button disabled={stroke is none} data-tip={stroke.map(kind => "{label} {name_of(kind)}")} ...>
    children()
    {label}
  </button>
}
