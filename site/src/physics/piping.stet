// One step in the life of the thread: it's squeezed out, it falls and bends, and it lands.
import bytes { Bytes }
import math { tau }
import ./flow { beads_in_nozzle }
import ./grid { Grid }
import ./intact
import ./slump { Slump }
import ../rules/dab { Dab }
import ../rules/icing { Icing }
import ../rules/paste { Paste }
import ../rules/space { Vec2, Vec3, above, cake_radius, limited, turned, vec2, vec3 }
import ../rules/thread { Bead, Motion }

pub const step_seconds = 1.0 / 480.0
const steps_per_slump = 8

// A new bead has this many units and this length, which makes a rope about 5 mm thick.
const bead_units = 32
const bead_length = 1.5
pub const nozzle_area = F64(bead_units) / bead_length

// A bead that's stretched past this length is halved.
const longest_bead = 2.6

// A pinch draws the thread out this fast, in millimeters a second. It's too thin after about 5 mm.
const pinch_speed = 150.0

// This much of a rope goes slack. Any more would coil so tightly that dollops stacked into spires.
const slack_beads = 7

// A thread that breaks by itself can leave this many units hanging from the last drop.
const longest_wisp = 8

// No bead moves by much more than its own length in a step.
const top_speed = 900.0

// A straight thread that's pressed from both ends has no side to buckle to, so the hand shakes.
const tremor = 0.02

// A bead can hop up a step of this height. Anything taller is a wall, and pushes it away a little
// in each step. If it landed against a wall, it would have to go on top.
const highest_step = 5.0
const wall_gap = 0.5
const wall_push = 0.15

// A bead stays this close to the middle, so that it lands within the rim however wide it gets.
const bead_range = cake_radius - thread.widest_radius

// A bead that has to land against a wall looks for room in this many directions.
const ways_aside = 12

// A bead moves by less than 15 mm, sideways or up, in the step in which it lands. These leave room
// for the 1.9 mm that it may have moved already, and the second for a hop too.
const furthest_aside = 13.0
const highest_climb = 8.0

pub data Nozzle {
  position: Vec3,
  // How fast the icing comes out, in millimeters a second.
  speed: F64,
  paste: Paste = Paste {},
}

pub type Piping {
  pub readonly icing: Icing = Icing(),
  pub readonly grid: Grid = Grid(),
  slump: Slump = Slump(),
  // How much of the next bead is out of the nozzle.
  emerged: F64 = 0.0,
  steps: Int = 0,
}
  claim every method { @icing.flows_from(old @icing) }
  claim every method except [step] { breaks_in(@icing) == breaks_in(old @icing) }
  // The nozzle never lets go of the thread, which would start a new rope without a break.
  claim if @icing.thread.beads.is_empty() { @icing.is_all_in_bag() }

pub Piping is Bytes { skip grid }

pub fn Piping.new() -> Piping { Piping {} }

// Readies one that has been read back. Returns none if the physics couldn't have left it so.
pub fn Piping.resumed(take self) -> Piping? {
  claim if result is some(piping) { identical(piping.icing, @icing) and @icing.thread.is_sound() }

  is_counting = 0.0 <= @emerged < bead_length and 0 <= @steps < Int.max_value() / 2
  if not is_counting or not intact.is_intact(@icing) or not @slump.fits(@icing.heap) { return none }
  @grid.rebuild(@icing.heap)
  self
}

// How often the thread has broken. The first rope needed no break.
spec fn breaks_in(icing: Icing) -> Int {
  if icing.is_all_in_bag() { 0 } else { icing.ropes() - 1 }
}

pub fn Piping.step(edit self, nozzle: Nozzle, is_pinching: Bool = false) {
  // The only new breaks are those that one snap finds too thin, once the beads have moved.
  claim Icing.snap.calls.size == 1
  claim before Icing.move { not Icing.snap called }
  claim before Icing.snap(stretched) { breaks_in(stretched) == breaks_in(old @icing) }
  claim every Icing.snap(snapped) returned _ { breaks_in(@icing) == breaks_in(snapped) }
  claim @icing.thread.is_sound()

  @fall(nozzle, is_pinching)
  @icing.snap()
  @halve_long_beads()
}

fn Piping.fall(edit self, nozzle: Nozzle, is_pinching: Bool) {
  @steps += 1
  if @steps % steps_per_slump == 0 {
    @slump.step(edit @icing, @grid, step_seconds * F64(steps_per_slump))
    @grid.rebuild(@icing.heap)
  }

  @extrude(nozzle)
  @steer(nozzle)
  held = if is_pinching { @pinch() } else { beads_in_nozzle }
  dabs = @icing.dabs_to_come()
  velocities = flow.velocities(@icing.thread, step_seconds, held: held)
  for i, velocity in velocities { @carry(i, dabs[i], velocity) }
  @land_what_touches()
}

fn Piping.halve_long_beads(edit self) {
  claim if old @icing.thread.is_sound() { @icing.thread.is_sound() }

  for i in reverse 0..@icing.thread.beads.size - 1 {
    if @icing.thread.length(i) > longest_bead { @icing.halve(i) }
  }
}

pub fn Piping.warm(edit self, spot: Vec2, seconds: F64) -> ignorable Bool {
  slump.warm(edit @icing, spot, seconds)
}

fn Piping.extrude(edit self, nozzle: Nozzle) {
  if @icing.in_bag == 0 { return }
  @emerged += nozzle.speed * step_seconds
  if @emerged < bead_length { return }
  @emerged -= bead_length
  @icing.squeeze(bead_units, nozzle.paste, nozzle.position + vec3(0.0, 0.0, bead_length))
}

// Aims the beads in the nozzle at where they should be by the end of the step.
fn Piping.steer(edit self, nozzle: Nozzle) {
  count = @icing.thread.beads.size
  seconds = F64(@steps) * step_seconds
  shake = vec3((seconds * 17.0).sin(), (seconds * 23.0).cos(), 0.0) * tremor
  for age in 0..min(count, beads_in_nozzle) {
    index = count - 1 - age
    position = @icing.thread.beads[index].position
    goal = nozzle.position + shake + vec3(0.0, 0.0, bead_length * F64(1 - age) - @emerged)
    @icing.move(index, Motion { position, velocity: (goal - position) / step_seconds })
  }
}

// Pushes the bead under the nozzle down, away from the last drop. The neck between them is halved
// as it gets long, so the rope tapers to a point, and breaks there once it's too thin. If a pile is
// in the way, that waits for the bag to rise clear of it. Returns how many beads are held.
fn Piping.pinch(edit self) -> Int {
  beads = @icing.thread.beads
  neck = beads.size - beads_in_nozzle
  if neck < 1 or beads[neck].link is not :joined { return beads_in_nozzle }
  velocity = beads[neck].velocity - vec3(0.0, 0.0, pinch_speed)
  @icing.move(neck - 1, Motion { position: beads[neck - 1].position, velocity })
  beads_in_nozzle + 1
}

// Whether the nozzle is joined to the cake, or to any more icing than its last drop.
pub fn Piping.holds_rope(self) -> Bool {
  // Otherwise there's a break between the nozzle and any bead that's on the cake.
  claim result or every i, bead in @icing.thread.beads {
    if bead.link is :rooted(_) {
      any later in @icing.thread.beads[i + 1..] { later.is_loose() }
    }
  }

  beads = @icing.thread.beads
  lowest = @lowest_on_nozzle() else return false
  hanging = beads[lowest..max(beads.size - beads_in_nozzle, lowest)]
  not beads[lowest].is_loose() or hanging.sum(bead => Int(bead.units)) > longest_wisp
}

// The tip of the rope that has just come off the nozzle goes slack.
pub fn Piping.slacken(edit self) {
  end = @lowest_on_nozzle() else return
  for index in max(end - slack_beads, 0)..end { @icing.slacken(index) }
}

// The lowest bead of the piece that the nozzle holds.
fn Piping.lowest_on_nozzle(self) -> Int? {
  @icing.thread.beads.find_last_where(bead => bead.link is not :joined)
}

// Moves a bead. One that meets the side of a pile, or the rim of the cake, slides down it.
fn Piping.carry(edit self, index: Int, dab: Dab, wanted: Vec3) {
  from = @icing.thread.beads[index].position
  var to = from + wanted * step_seconds
  if index < @icing.thread.beads.size - beads_in_nozzle {
    to = from.mix(to, min(1.0, top_speed / wanted.length()))
    spot = match @out_of_wall(Dab { ..dab, spot: to.xy(), radius: dab.radius + wall_gap }) {
      some(away) => from.xy() + away * wall_push
      none => to.xy()
    }

    to = above(limited(spot, bead_range), to.z)
  }

  @icing.move(index, Motion { position: to, velocity: (to - from) / step_seconds })
}

// The way out of the pile that a dab is in the side of, if it's in one.
fn Piping.out_of_wall(self, dab: Dab) -> Vec2? {
  @grid.way_out(@icing.heap, Dab { ..dab, top: dab.top + highest_step })
}

// Icing sticks to what it touches. Any of the same piece that's still hanging below comes down
// first.
fn Piping.land_what_touches(edit self) {
  while @first_touching() is some(index) {
    lowest = @icing.thread.beads[..index + 1].find_last_where(bead => bead.link is not :joined)
      else panic("the first bead has nothing to be joined to")
    for _ in lowest..=index {
      if not @make_room(lowest) { return }
      @land(lowest)
    }
  }
}

// When thread that hangs down a tower lands, each bead is under those that landed before it. Going
// on top of them would turn the thread into a spike, so it moves aside, if that's a shorter way.
// Deep among towers, that can be too far for one step. It then only slides toward the room, and
// this returns false, since it can't land yet.
fn Piping.make_room(edit self, index: Int) -> Bool {
  Bead { position, velocity, .. } = copy @icing.thread.beads[index]
  (room, distance) = @find_room(index)
  is_in_reach = distance <= furthest_aside
  to = if is_in_reach { room } else { position.mix(room, furthest_aside / distance) }
  @icing.move(index, Motion { position: to, velocity })
  is_in_reach
}

// Returns the place with the shortest way to land, aside and then up, and how far aside that is.
fn Piping.find_room(self, index: Int) -> (Vec3, F64) {
  position = @icing.thread.beads[index].position
  var best = position, best_distance = 0.0, distance = 1.0
  var shortest_way = @climb_at(index, position)
  while distance < shortest_way {
    for way in 0..ways_aside {
      aside = turned(vec2(distance, 0.0), tau * F64(way) / F64(ways_aside))
      tried = above(limited(position.xy() + aside, bead_range), position.z)
      length = distance + @climb_at(index, tried)
      if length < shortest_way {
        (best, best_distance, shortest_way) = (tried, distance, length)
      }
    }

    distance += 1.0
  }

  (best, best_distance)
}

// How much more than a hop it would take for a bead to land on top of what's at a position. A climb
// that's too high counts as longer than any way across the cake.
fn Piping.climb_at(self, index: Int, position: Vec3) -> F64 {
  climb = max(@grid.depth_of(@icing.heap, @icing.dab_at(index, position)) - highest_step, 0.0)
  if climb > highest_climb { climb + 2.0 * cake_radius } else { climb }
}

fn Piping.first_touching(self) -> Int? {
  claim if result is some(index) { index < @icing.thread.beads.size - beads_in_nozzle }

  dabs = @icing.dabs_to_come()
  dabs[..max(dabs.size - beads_in_nozzle, 0)].find_where(dab => {
    is_on_cake = dab.top <= dab.thickness
    is_on_cake or (@grid.way_out(@icing.heap, dab) is not none and @out_of_wall(dab) is none)
  })
}

fn Piping.land(edit self, index: Int) {
  proved require index < @icing.thread.beads.size - beads_in_nozzle

  claim @icing.thread.beads.size == old @icing.thread.beads.size - 1

  @icing.land(index)
  newest = @icing.heap.dabs.size - 1
  @grid.add(newest, @icing.heap.dabs[newest])
}
