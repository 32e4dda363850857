// What the decorator is doing: where the bag is held, and when it's squeezed.
import ./dials { Dials, Rhythm }
import ./recipes { Recipe }
import ../physics/turntable { Controls, bag_range }
import ../rules/space { Vec2, limited }

// In each burst the cake turns, stops to be piped on, and waits for the thread to break. These
// are seconds from its start.
const turn_ends = 2.0
const squeeze_starts = 2.4
const squeeze_ends = 5.2
const burst_ends = 6.6

// Between two recipes the cake stands still, and the bag lifts to break its thread before it
// sets off, so that it doesn't trail icing across the cake.
data Journey { to: Vec2, seconds: F64 = 0.0 }

const journey_starts = 1.3
const journey_ends = 1.7
const parting_height = 44.0

pub type Hands {
  pub readonly dials: Dials = Dials {},
  pub readonly rhythm: Rhythm = :steady,
  pub readonly aim: Vec2 = Recipe.coils.aim(),
  // A press with Pipe is being held.
  pub readonly is_squeezing: Bool = false,
  journey: Journey? = none,
  burst_seconds: F64 = 0.0,
  // These are about the last time that `take_new_stroke` was called.
  has_pressed_since: Bool = false,
  was_rhythm_squeezing: Bool = false,
}

pub fn Hands.new() -> Hands { Hands {} }

pub fn Hands.set_dials(edit self, dials: Dials) { @dials = dials }

pub fn Hands.set_rhythm(edit self, rhythm: Rhythm) {
  if rhythm != @rhythm { @was_rhythm_squeezing = false }
  @rhythm = rhythm
  @burst_seconds = 0.0
}

pub fn Hands.follow(edit self, recipe: Recipe) {
  if @is_following(recipe) { return }
  @dials = recipe.applied_to(@dials)
  @set_rhythm(recipe.rhythm)
  @was_rhythm_squeezing = false
  @journey = if @aim == recipe.aim() { none } else { Journey { to: recipe.aim() } }
}

pub fn Hands.is_following(self, recipe: Recipe) -> Bool {
  goal = @journey?.to else @aim
  @dials == recipe.applied_to(@dials) and @rhythm == recipe.rhythm and goal == recipe.aim()
}

pub fn Hands.aim_at(edit self, spot: Vec2) {
  @aim = limited(spot, bag_range)
  @journey = none
}

pub fn Hands.squeeze(edit self) { (@is_squeezing, @has_pressed_since) = (true, true) }

pub fn Hands.release(edit self) {
  claim identical(self, Hands { ..old self, is_squeezing: false })

  @is_squeezing = false
}

pub fn Hands.is_piping_by_hand(self) -> Bool { @is_squeezing and @rhythm is :by_hand }

// The bag only ever gets near to its aim, so this allows a millimeter.
pub fn Hands.is_squeezing_at(self, spot: Vec2) -> Bool {
  @controls().squeeze > 0.0 and (@aim - spot).length() < 1.0
}

// Says whether a stroke of piping has begun since it was last called. A press that's over before
// the bag has been squeezed isn't one, or it would take the last drops of the stroke before.
pub fn Hands.take_new_stroke(edit self) -> Bool {
  is_by_itself = @is_rhythm_squeezing()
  is_new_press = @has_pressed_since and (@is_squeezing or is_by_itself)
  is_new_flow = is_by_itself and not @was_rhythm_squeezing
  (@has_pressed_since, @was_rhythm_squeezing) = (false, is_by_itself)
  is_new_press or is_new_flow
}

pub fn Hands.tick(edit self, seconds: F64) {
  if @rhythm is :bursts {
    @burst_seconds = (@burst_seconds + seconds).floor_mod(burst_ends)
  }

  if edit @journey is some(journey) {
    journey.seconds += seconds
    if journey.seconds >= journey_starts { @aim = journey.to }
    if journey.seconds >= journey_ends { @journey = none }
  }
}

pub fn Hands.controls(self) -> Controls {
  var controls = Controls { ..@dials.controls(@aim), is_by_hand: @is_piping_by_hand() }
  if not @is_squeezing and not @is_rhythm_squeezing() { controls.squeeze = 0.0 }
  if @rhythm is :bursts and @burst_seconds >= turn_ends { controls.turns_a_minute = 0.0 }
  if @journey is some(journey) and journey.seconds < journey_starts {
    controls.turns_a_minute = 0.0
    controls.height = parting_height
  }

  controls
}

fn Hands.is_rhythm_squeezing(self) -> Bool {
  if @journey is not none { return false }
  match @rhythm {
    :steady => true
    :bursts => squeeze_starts <= @burst_seconds < squeeze_ends
    :by_hand => false
  }
}
