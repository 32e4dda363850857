import random
import shading { rgb }
import ./slump { buried_count }
import ../rules/dab { Dab }
import ../rules/space { vec2 }

pub const still = Controls {
  height: 45.0,
  squeeze: 120.0,
  turns_a_minute: 0.0,
  aim: vec2(0.0, 0.0),
}

// Runs for a number of seconds, at 30 frames a second.
pub fn run(edit table: Turntable, controls: Controls, seconds: Int) {
  for _ in 0..seconds * 30 { table.advance(controls, 1.0 / 30.0) }
}

pub fn after(controls: Controls, seconds: Int) -> Turntable {
  var table = Turntable(controls)
  run(edit table, controls, seconds)
  table
}

test "the cake turns as fast as it's told to, either way" {
  dry = Controls { ..still, squeeze: 0.0 }
  expect after(Controls { ..dry, turns_a_minute: 5.0 }, 3).angle.is_near(tau / 4.0, 0.01)
  expect after(Controls { ..dry, turns_a_minute: -5.0 }, 3).angle.is_near(tau * 0.75, 0.01)
}

test "the bag goes where it's aimed, but stays over the cake" {
  var table = Turntable(still)
  run(edit table, Controls { ..still, squeeze: 0.0, aim: vec2(0.0, -500.0) }, 2)
  expect (table.nozzle.position.xy() - vec2(0.0, -82.0)).length() < 0.01
}

test "the bag rises with a tower, and stops before the tower reaches it" {
  table = after(still, 14)
  expect table.is_blocked() and table.nozzle.speed < 0.01
  expect table.piping.icing.heap.dabs.all(dab => dab.top < table.nozzle.position.z)
}

test "a new color shades in along the rope" {
  var table = after(still, 1)
  run(edit table, Controls { ..still, paste: Paste { color: rgb(1, 0, 0) } }, 2)
  greens = table.piping.icing.heap.dabs.map(dab => dab.paste.color.g)
  expect greens == greens.sorted().reversed()
  expect greens[0] > 0.99
    and greens.any(green => 0.4 < green < 0.6)
    and greens.any(green => green < 0.05)
}

fn read_back(table: Turntable) -> Turntable {
  bytes.try_decode<Turntable>(bytes.encode(table))?.resumed() else panic("it was refused")
}

pub fn is_alike(a: Turntable, b: Turntable) -> Bool {
  a.piping.icing.in_bag == b.piping.icing.in_bag
    and a.piping.icing.thread == b.piping.icing.thread
    and a.piping.icing.heap.dabs == b.piping.icing.heap.dabs
    and a.angle == b.angle
    and a.nozzle.position == b.nozzle.position
    and a.nozzle.paste == b.nozzle.paste
}

test "a cake that's read back goes on falling and slumping just as it would have" {
  controls = Controls { ..still, turns_a_minute: 4.0, paste: Paste { warmth: each(0.0, 1.0) } }
  var table = after(controls, 3)
  var back = read_back(table)
  table.nozzle.speed = 0.0
  for squeeze in [0.0, 120.0] {
    run(edit table, Controls { ..controls, squeeze }, 2)
    run(edit back, Controls { ..controls, squeeze }, 2)
    expect is_alike(back, table)
  }
}

test "chilled icing that's read back while it sinks on a melt comes down as it would have" {
  resting = Controls { ..still, squeeze: 0.0 }
  var table = after(still, 3)
  run(edit table, resting, 2)
  table.piping.warm(vec2(26.0, 0.0), 1.0)
  run(edit table, resting, each(1, 4, 7))
  var back = read_back(table)
  run(edit table, resting, 4)
  run(edit back, resting, 4)
  expect is_alike(back, table)
}

test "nothing more leaves the bag once it's read back, and the thread holds until it's drawn out" {
  table = after(still, 3)
  var back = read_back(table)
  back.advance(Controls { ..still, squeeze: 0.0 }, 0.02)
  expect back.piping.icing.thread.beads.all(bead => not bead.is_loose())
  run(edit back, Controls { ..still, squeeze: 0.0 }, 15)
  expect back.piping.icing.in_bag == table.piping.icing.in_bag
  expect back.piping.icing.tally().in_air < 200 < table.piping.icing.tally().in_air
}

// One way to set every control, as a share of its range.
data Whim { height: u8, squeeze: u8?, spin: u8, warmth: u8, x: i8, y: i8 }

fn Whim.controls(self) -> Controls {
  Controls {
    height: 20.0 + F64(@height) * 80.0 / 255.0,
    squeeze: @squeeze.map(squeeze => 150.0 - F64(squeeze) * 120.0 / 255.0) else 0.0,
    turns_a_minute: F64(@spin) * 18.0 / 255.0,
    aim: vec2(F64(@x), F64(@y)),
    paste: Paste { warmth: F64(@warmth) / 255.0 },
  }
}

// This doesn't ask the heap what overlaps. It only lets off the last centimeter of the same rope.
fn is_on_top(dab: Dab, earlier: [Dab]) -> Bool {
  earlier.all(other => {
    is_over = (dab.spot - other.spot).length() < (dab.radius + other.radius) * 0.8
    is_own_tail = dab.place.rope == other.place.rope and dab.place.along - other.place.along < 10.0
    not is_over or is_own_tail or dab.top > other.top
  })
}

// Icing may hop up onto what it lands against, or aside, but not by as much as three ropes are
// thick.
const longest_hop = 15.0

// The furthest that any icing rose as it landed, and the furthest that any went sideways.
data Hop { up: F64 = 0.0, aside: F64 = 0.0 }

fn Hop.is_short(self) -> Bool { @up < longest_hop and @aside < longest_hop }

// Takes a step. Each bead gets its own shade of red, by which its dab is known. Its halves share
// that, so they're told apart by what they hang on to.
fn hop_in_a_step(edit table: Turntable, controls: Controls) -> Hop {
  beads = copy table.piping.icing.thread.beads
  laid = table.piping.icing.heap.dabs.size
  table.nozzle.paste.color.r = F32(table.piping.icing.in_bag) / 300_000.0
  table.step(controls)
  var hop = Hop {}, sources = List<List<Int>>()
  for dab in table.piping.icing.heap.dabs[laid..] {
    found = List.filled_by(beads.size, i => i).filter(i => {
      is_linked_alike = match beads[i].link {
        :loose => dab.place.previous is none
        :rooted(root) => dab.place.previous == root.dab
        :joined =>
          dab.place.previous is some(below) and below >= laid and sources[below - laid].has(i - 1)
      }

      is_linked_alike and beads[i].paste == dab.paste
    })

    way = found.map(i => dab.center() - beads[i].position).min_by(way => way.xy().length())
      else panic("it was in the air")
    hop = Hop { up: max(hop.up, way.z), aside: max(hop.aside, way.xy().length()) }
    sources.push(found)
  }

  hop
}

fn check_a_second(edit table: Turntable, controls: Controls) {
  for _ in 0..480 {
    laid = table.piping.icing.heap.dabs.size
    expect hop_in_a_step(edit table, controls).is_short()
    dabs = table.piping.icing.heap.dabs
    for i in laid..dabs.size {
      expect is_on_top(dabs[i], dabs[..i])
      expect dabs[i].spot.length() + dabs[i].radius < cake_radius + 1e-9 and dabs[i].top < ceiling
    }
  }

  expect table.piping.icing.thread.beads.size < 400
  expect buried_count(table.piping.icing.heap.dabs) == 0
  expect is_alike(read_back(table), table)
}

test "however the controls are thrown about, icing lands on top, and stays on the cake" (
  whims: [Whim; 6],
) {
  set_time_limit(5m)
  var table = Turntable(whims[0].controls())
  for whim in whims { check_a_second(edit table, whim.controls()) }
}

type Seconds = Int where 2 <= it <= 5

test "the same goes for a bag that's waved about near a tower" (
  seconds: Seconds,
  whims: [Whim; 3],
) {
  set_time_limit(5m)
  var table = after(still, seconds)
  for whim in whims {
    controls = whim.controls()
    check_a_second(edit table, Controls { ..controls, aim: controls.aim / 3.0 })
  }
}

// Thread that slid down the side of a tower used to land on its top, until it was above the bag.
test "a crowd of chilled towers never grows past the bag" {
  set_time_limit(120s)
  var table = Turntable(still), dice = random.new(1)
  for _ in 0..12 {
    aim = vec2(dice.float() - 0.5, dice.float() - 0.5) * 80.0
    controls = Controls {
      ..still,
      height: 20.0 + 80.0 * dice.float(),
      turns_a_minute: 18.0 * dice.float().powi(3),
      aim,
    }

    for _ in 0..8 { check_a_second(edit table, controls) }
  }
}

test "thread that's led down the side of a tower doesn't leap up or aside as it lands" {
  var table = after(still, 5)
  beside = Controls { ..still, height: 30.0, aim: vec2(25.0, 0.0) }
  for _ in 0..3 * 480 { expect hop_in_a_step(edit table, beside).is_short() }
}

// With these seeds, scraps fall down inside the crowd. In the first the nearest room is 19 mm away,
// and in the second it's 24 mm up.
test "icing that falls deep among towers doesn't leap out to land" {
  set_time_limit(120s)
  (seed, spread, seconds) = each((214, 20.0, 50), (509, 28.0, 70))
  var table = Turntable(still), dice = random.new(seed), steps_left = seconds * 480
  while steps_left > 0 {
    is_away = dice.below(3) == 0
    height = 20.0 + 80.0 * dice.float()
    distance = if is_away { 80.0 } else { spread * dice.float().sqrt() }
    aim = turned(vec2(distance, 0.0), tau * dice.float())
    longest = if table.is_blocked() { 10 } else { 1500 }
    steps = if is_away { 100 + dice.below(200) } else { 200 + dice.below(longest) }
    controls = Controls { ..still, height, squeeze: 150.0, aim }
    for _ in 0..steps { expect hop_in_a_step(edit table, controls).is_short() }
    steps_left -= steps
  }

  run(edit table, Controls { ..still, squeeze: 0.0 }, 10)
  expect table.piping.icing.tally().in_air < 200
}

// Its petals used to creep under older icing.
test "a rose that opens against an older tower gets under nothing that it landed after" {
  var table = after(still, 3)
  beside = Controls { ..still, aim: vec2(20.0, 0.0), paste: Paste { warmth: 1.0 } }
  run(edit table, Controls { ..still, squeeze: 0.0 }, 2)
  run(edit table, beside, 5)
  run(edit table, Controls { ..beside, squeeze: 0.0 }, 8)
  dabs = table.piping.icing.heap.dabs
  expect dabs.any(dab => dab.sag > 0.5 and dab.spot.length() < 18.0)
  expect buried_count(dabs) == 0
}

test "a poke finds a tower where the cake has carried it" {
  var table = after(Controls { ..still, aim: vec2(40.0, 0.0) }, 4)
  table.angle = tau / 4.0
  top = space.vec3(40.0, 0.0, 30.0)
  for (y, is_hit) in [(-40.0, false), (40.0, true)] {
    table.poke(Sight { spot: vec2(0.0, y), toward: space.vec3(0.0, 0.0, 1.0) }, vec2(0.0, 100.0))
    table.sway.step(0.02)
    expect (table.sway.moved(top).x > 40.1) == is_hit
  }
}
