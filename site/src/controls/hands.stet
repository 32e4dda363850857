// What the decorator is doing: where the bag is held, and when it's squeezed.
import ./dials { Dials }
import ../physics/turntable { Controls, bag_range }
import ../rules/space { Vec2, limited, vec2 }

pub table Rhythm | label: Str {
  steady         | "Steady"
  bursts         | "In bursts"
  by_hand        | "By hand"
}

// In each burst the cake turns, stops to be piped on, and waits for the thread to break. These
// are seconds from its start.
const turn_ends = 2.0
const squeeze_starts = 2.4
const squeeze_ends = 5.2
const burst_ends = 6.6

pub type Hands {
  pub readonly dials: Dials = Dials {},
  pub readonly rhythm: Rhythm = :steady,
  pub readonly aim: Vec2 = vec2(74.0, 22.0),
  is_squeezing: Bool = false,
  burst_seconds: F64 = 0.0,
}

pub fn Hands.new() -> Hands { Hands {} }

pub fn Hands.set_dials(edit self, dials: Dials) { @dials = dials }

pub fn Hands.set_rhythm(edit self, rhythm: Rhythm) {
  @rhythm = rhythm
  @burst_seconds = 0.0
}

pub fn Hands.aim_at(edit self, spot: Vec2) { @aim = limited(spot, bag_range) }

pub fn Hands.squeeze(edit self) { @is_squeezing = true }

pub fn Hands.let_go(edit self) { @is_squeezing = false }

pub fn Hands.tick(edit self, seconds: F64) {
  if @rhythm is :bursts {
    @burst_seconds = (@burst_seconds + seconds).floor_mod(burst_ends)
  }
}

pub fn Hands.controls(self) -> Controls {
  var controls = @dials.controls(@aim)
  if not @is_squeezing and not @is_rhythm_squeezing() { controls.squeeze = 0.0 }
  if @rhythm is :bursts and @burst_seconds >= turn_ends { controls.turns_a_minute = 0.0 }
  controls
}

fn Hands.is_rhythm_squeezing(self) -> Bool {
  match @rhythm {
    :steady => true
    :bursts => squeeze_starts <= @burst_seconds < squeeze_ends
    :by_hand => false
  }
}
