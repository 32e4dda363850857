// The choice of what pressing on the cake does.
import icons { Icon }
import ../session { Tool }

pub view Toolbar() {
  <div class="toolbar">
    <div class="segmented" role="group" aria-label="Tool">
      for tool in Tool.all {
        <button aria-pressed={session.tool == tool} on.click={session.pick_up(tool)}>
          match tool {
            :pipe => <Icon name={icons.signature}/>
            :poke => <Icon name={icons.pointer}/>
            :melt => <Icon name={icons.flame}/>
          }
          {tool.label}
        </button>
      }
    </div>
    <p class="for-pointer">{session.tool.hint}</p>
    <p class="for-keys">"Arrows move the bag, and Space presses."</p>
  </div>
}
