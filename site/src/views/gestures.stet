// Turns the pointer and the keys on the canvas into what the decorator does.
import ../physics/touch { Sight }
import ../rules/space { Vec2, vec2, vec3 }
import ../session

// Only what began a gesture can go on with it or end it, so a second finger does nothing.
type Holder = pointer(id: Int) | space_bar

var holder: Holder? = none

table nudge_of(key: Str) -> Vec2? {
  "ArrowLeft"  => vec2(-4.0, 0.0)
  "ArrowRight" => vec2(4.0, 0.0)
  "ArrowUp"    => vec2(0.0, 4.0)
  "ArrowDown"  => vec2(0.0, -4.0)
  else         => none
}

pub fn pointer_down(event: PointerEvent) {
  if event.button != 0 or @holder is not none { return }
  @holder = :pointer(event.id)
  session.press(sight_of(event))
}

pub fn pointer_move(event: PointerEvent) {
  if @holder == :pointer(event.id) { session.drag(sight_of(event)) }
}

fn sight_of(event: PointerEvent) -> Sight {
  camera = session.camera_for(vec2(event.width, event.height))
  Sight { spot: camera.spot_at(vec2(event.x, event.y)), toward: camera.toward() }
}

// The keys press straight down from the bag.
fn under_bag() -> Sight {
  Sight { spot: session.decorator.aim, toward: vec3(0.0, 0.0, 1.0) }
}

pub fn pointer_up(event: PointerEvent) {
  if @holder == :pointer(event.id) { end() }
}

pub fn key_down(event: KeyEvent) {
  if event.alt or event.ctrl or event.meta { return }
  if nudge_of(event.key) is some(nudge) {
    event.prevent_default()
    session.aim_at(session.decorator.aim + nudge)
    if @holder == :space_bar { session.drag(under_bag()) }
  } else if event.key == " " {
    event.prevent_default()
    if @holder is not none { return }
    @holder = :space_bar
    session.press(under_bag())
  }
}

pub fn key_up(event: KeyEvent) {
  if event.key == " " and @holder == :space_bar { end() }
}

pub fn end() {
  @holder = none
  session.release()
}
