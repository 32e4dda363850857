// The buttons that take back a stroke, and put it back.
import icons { Icon }
import ../rules/history { Kind }
import ../session

table name_of(kind: Kind) -> Str {
  :piping  => "the piping"
  :melting => "the melting"
  :scrape  => "the scrape"
  :swap    => "the swap"
}

pub view Strokes() {
  <div class="strokes" role="group" aria-label="Strokes">
    <StrokeButton label="Take back" stroke={session.offer.take_back} on.click={session.take_back()}>
      <Icon name={icons.undo_2}/>
    </StrokeButton>
    <StrokeButton label="Put back" stroke={session.offer.put_back} on.click={session.put_back()}>
      <Icon name={icons.redo_2}/>
    </StrokeButton>
  </div>
}

view StrokeButton(label: Str, stroke: Kind?, children: view(), ...button) {
  <button disabled={stroke is none} data-tip={stroke.map(kind => "{label} {name_of(kind)}")} ...>
    children()
    {label}
  </button>
}
