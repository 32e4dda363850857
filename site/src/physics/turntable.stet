// The turning cake and the bag above it, which follow the controls as a steady hand would.
import bytes { Bytes }
import math { tau }
import ./intact { furthest }
import ./piping { Nozzle, Piping, step_seconds }
import ./sway { Sway }
import ./touch { Sight }
import ../rules/paste { Paste }
import ../rules/space { Vec2, Vec3, above, cake_radius, limited, turned }

// The bag stays this close to the middle, so that its coils have room on the cake.
pub const bag_range = cake_radius - 10.0

// The bag rises with a pile until it gets to its ceiling, and won't pipe on one that's taller than
// `tallest_pile`, since the nozzle would be buried.
pub const ceiling = 122.0
pub const tallest_pile = 84.0

// It ignores a pile that's only a layer or two deep, and keeps this far clear of any pile.
const shallow_pile = 8.0
const clearance = 16.0

// When the squeezing stops, the bag is lifted this far to help the thread break.
const parting_lift = 14.0

// These are in millimeters a second. Icing that comes out no faster than the second has stopped.
const fastest_hand = 260.0
const trickle = 1.0

pub data Controls {
  // How far the icing falls.
  height: F64,
  // How fast it leaves the nozzle, in millimeters a second.
  squeeze: F64,
  turns_a_minute: F64,
  // The point that the bag is held over, which doesn't turn with the cake.
  aim: Vec2,
  paste: Paste = Paste {},
  // The squeeze is from a press whose rope will end when it does.
  is_by_hand: Bool = false,
}

// Whether the bag goes on to the end of a stroke while it ends a rope, or stays where it is.
pub type Ending = toward(aim: Vec2) | where_it_hangs

// Whose rope is on the bag. One that's ending stays so until the bag is free of it, and until then
// the bag goes nowhere but toward `end`.
type Rope = unheld | pressed | ending(end: Vec2)

pub type Turntable {
  pub readonly piping: Piping = Piping(),
  pub readonly sway: Sway = Sway(),
  pub readonly angle: F64 = 0.0,
  // Like the aim, the nozzle's position doesn't turn with the cake.
  pub readonly nozzle: Nozzle,
  turns_a_minute: F64,
  // The height is measured from here. It follows the pile slowly, so that the bag doesn't bob.
  level: F64 = 0.0,
  // The time that's left over from the last frame, which was too short for a step.
  spare_seconds: F64 = 0.0,
  rope: Rope = :unheld,
}
  claim every method except [scrape] { @piping.icing.flows_from(old @piping.icing) }

pub Turntable is Bytes { skip sway }

pub fn Turntable.new(controls: Controls) -> Turntable {
  position = above(limited(controls.aim, bag_range), controls.height)
  nozzle = Nozzle { position, speed: 0.0, paste: controls.paste }
  Turntable { nozzle, turns_a_minute: controls.turns_a_minute }
}

// Readies one that has been read back, or returns none if it's damaged. Nobody is squeezing the bag
// any more, so nothing more comes out.
pub fn Turntable.resumed(take self) -> Turntable? {
  claim if result is some(table) {
    identical(table.piping.icing, @piping.icing)
      and table.piping.icing.thread.is_sound()
      and identical(table.angle, @angle)
      and identical(table.nozzle, Nozzle { ..@nozzle, speed: 0.0 })
  }

  is_intact = 0.0 <= @angle <= tau
    and intact.is_near(@nozzle.position)
    and intact.is_intact_paste(@nozzle.paste)
    and @turns_a_minute.abs() <= furthest
    and 0.0 <= @level <= furthest
    and 0.0 <= @spare_seconds < step_seconds
  if not is_intact { return none }
  Turntable { ..self, piping: try @piping.resumed(), nozzle: Nozzle { ..@nozzle, speed: 0.0 } }
}

// Readies an earlier or later moment to take the place of `now`. Nobody is squeezing the bag. The
// stand keeps the speed that it has now, or a still one would coast away from its angle.
pub fn Turntable.in_place_of(take self, now: Turntable) -> Turntable {
  claim result.is_return_to(self)

  nozzle = Nozzle { ..@nozzle, speed: 0.0 }
  Turntable { ..self, nozzle, sway: Sway(), turns_a_minute: now.turns_a_minute }
}

// Only the flow, a sway and the stand's speed don't come back. All the rest is just as it was,
// including whether the rope was being ended.
pub spec fn Turntable.is_return_to(self, moment: Turntable) -> Bool {
  nozzle = Nozzle { ..moment.nozzle, speed: 0.0 }
  identical(self, Turntable { ..moment, nozzle, sway: @sway, turns_a_minute: @turns_a_minute })
}

pub fn Turntable.advance(edit self, controls: Controls, seconds: F64) {
  @spare_seconds += seconds
  while @spare_seconds >= step_seconds {
    @spare_seconds -= step_seconds
    @step(controls)
  }
}

// Starts to end the rope. A second press may be over before that's done, and has no rope of its
// own.
pub fn Turntable.end_rope(edit self, ending: Ending) {
  claim @rope is :ending(_) and identical(self, Turntable { ..old self, rope: @rope })

  if @rope is :ending(_) { return }
  @rope = match ending {
    :toward(aim) => :ending(aim)
    :where_it_hangs => :ending(@nozzle.position.xy())
  }
}

pub spec fn Turntable.is_ending_rope(self) -> Bool { @rope is :ending(_) }

pub fn Turntable.poke(edit self, sight: Sight, push: Vec2) {
  heap = @piping.icing.heap
  touched = sight.turned_by(-@angle).first_dab(heap) else return
  @sway.poke(heap, touched, turned(push, -@angle))
}

// Returns whether any icing got warmer.
pub fn Turntable.warm(edit self, sight: Sight, seconds: F64) -> Bool {
  on_cake = sight.turned_by(-@angle)
  spot = on_cake.first_dab(@piping.icing.heap)?.spot else on_cake.spot
  @piping.warm(spot, seconds)
}

// Puts all of the icing back in the bag.
pub fn Turntable.scrape(edit self) {
  @piping = Piping()
  @sway = Sway()
}

pub fn Turntable.is_blocked(self) -> Bool { @pile_under_bag() > tallest_pile }

// How far below the nozzle the icing in the air is, on average.
pub fn Turntable.hang(self) -> F64 {
  beads = @piping.icing.thread.beads
  if beads.is_empty() { return 0.0 }
  total = beads.sum(bead => F64(bead.units) * (@nozzle.position.z - bead.position.z))
  total / beads.sum(bead => F64(bead.units))
}

fn Turntable.step(edit self, controls: Controls) {
  // For as long as a rope that's being ended is on the bag, no aim can drag it, and no squeeze
  // can add to it.
  spec is_trailing = old @rope is :ending(_) and (old @piping).holds_rope()
  claim if is_trailing { identical(@rope, old @rope) }
  claim if is_trailing and old @rope is :ending(end) {
    (from, to) = (old @nozzle.position.xy(), @nozzle.position.xy())
    identical(to, from) or identical(to, step_toward(from, end))
  }

  claim if is_trailing and 0.0 <= old @nozzle.speed <= 1e9 {
    0.0 <= @nozzle.speed <= old @nozzle.speed
  }

  // A step never starts to end a flow's rope, or that of a press that's still held. But one that's
  // already ending is pinched off even while a flow is on, as after Undo with Steady.
  claim if old @rope is :unheld or (old @rope is :pressed and controls.squeeze > 0.0) {
    @rope is not :ending(_) and Piping.slacken never called
  }

  claim before Piping.step(_, _, is_pinching) {
    if is_pinching {
      old @rope is :ending(_) or (old @rope is :pressed and controls.squeeze == 0.0)
    }
  }

  @turns_a_minute = eased(@turns_a_minute, controls.turns_a_minute, 0.25)
  @angle = (@angle + @turns_a_minute * tau / 60.0 * step_seconds).floor_mod(tau)
  @sway.step(step_seconds)
  @end_rope_of_lost_press(controls)
  is_pinching = @tend_rope(controls)
  @move_bag(controls, is_pinching)
  is_open = @rope is not :ending(_) and @may_pipe(controls.aim)
  @nozzle.speed = eased(@nozzle.speed, if is_open { controls.squeeze } else { 0.0 }, 0.05)

  // A new color has to push the old one out of the nozzle, so the rope shades between the two.
  color = @nozzle.paste.color.mix(controls.paste.color, F32(step_seconds / 0.3))
  @nozzle.paste = Paste { ..controls.paste, color }
  position = above(@spot_under_bag(), @nozzle.position.z)
  @piping.step(Nozzle { ..@nozzle, position }, is_pinching: is_pinching)
}

// A moment can come back from the middle of a press that's over by now, so that nothing else would
// end its rope. Every other ending is asked for by the page, in controls/endings.stet.
fn Turntable.end_rope_of_lost_press(edit self, controls: Controls) {
  if @rope is :pressed and controls.squeeze == 0.0 { @end_rope(:where_it_hangs) }
}

// While a rope is ending, its flow dies away, or stops at once if the bag is squeezed again. Then
// the bag pinches it off. Returns whether it's pinching now.
fn Turntable.tend_rope(edit self, controls: Controls) -> Bool {
  claim identical(@nozzle, old @nozzle) or identical(@nozzle, Nozzle { ..old @nozzle, speed: 0.0 })
  claim if old @rope is :ending(_) and (old @piping).holds_rope() { identical(@rope, old @rope) }

  if @rope is :ending(_) {
    if controls.squeeze > 0.0 { @nozzle.speed = 0.0 }
    if @nozzle.speed > trickle { return false }
    if @piping.holds_rope() { return true }
    @piping.slacken()
  }

  @rope = if controls.is_by_hand { :pressed } else { :unheld }
  false
}

// A new rope doesn't start until the bag has got to where it's aimed.
fn Turntable.may_pipe(self, aim: Vec2) -> Bool {
  is_there = (limited(aim, bag_range) - @nozzle.position.xy()).length() < 20.0
  (is_there or @nozzle.speed > trickle) and not @is_blocked()
}

fn Turntable.move_bag(edit self, controls: Controls, is_pinching: Bool) {
  claim identical(@rope, old @rope) and identical(@nozzle.speed, old @nozzle.speed)
  claim if @rope is :ending(end) {
    (from, to) = (old @nozzle.position.xy(), @nozzle.position.xy())
    identical(to, if is_pinching { from } else { step_toward(from, end) })
  }

  at = @nozzle.position
  aim = if @rope is :ending(end) { end } else { controls.aim }
  pile = @pile_under_bag()
  @level = eased(@level, max(pile - shallow_pile, 0.0), 0.4)
  lift = if controls.squeeze == 0.0 { parting_lift } else { 0.0 }
  height = if at.z < pile + clearance {
    at.z + fastest_hand * step_seconds
  } else {
    eased(at.z, min(@level + controls.height + lift, ceiling), 0.12)
  }

  @nozzle.position = above(if is_pinching { at.xy() } else { step_toward(at.xy(), aim) }, height)
}

fn step_toward(spot: Vec2, aim: Vec2) -> Vec2 {
  spot + limited((limited(aim, bag_range) - spot) * 10.0, fastest_hand) * step_seconds
}

fn Turntable.spot_under_bag(self) -> Vec2 { turned(@nozzle.position.xy(), -@angle) }

fn Turntable.pile_under_bag(self) -> F64 { @piping.grid.peak_near(@spot_under_bag(), 10.0) }

// Takes one step toward a goal, at a rate that covers most of the way in `seconds`.
fn eased(now: F64, goal: F64, seconds: F64) -> F64 { space.mix(now, goal, step_seconds / seconds) }
