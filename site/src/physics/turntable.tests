import random
import shading { rgb }
import ./measures { buried_count, distance_from_stroke, is_alike, is_free, long_ropes }
import ../rules/dab { Dab }
import ../rules/space { vec2 }

pub const still = Controls {
  height: 45.0,
  squeeze: 120.0,
  turns_a_minute: 0.0,
  aim: vec2(0.0, 0.0),
}

// Runs for a number of seconds, at 30 frames a second.
pub fn run(edit table: Turntable, controls: Controls, seconds: Int) {
  for _ in 0..seconds * 30 { table.advance(controls, 1.0 / 30.0) }
}

pub fn after(controls: Controls, seconds: Int) -> Turntable {
  var table = Turntable(controls)
  run(edit table, controls, seconds)
  table
}

test "the cake turns as fast as it's told to, either way" {
  dry = Controls { ..still, squeeze: 0.0 }
  expect after(Controls { ..dry, turns_a_minute: 5.0 }, 3).angle.is_near(tau / 4.0, 0.01)
  expect after(Controls { ..dry, turns_a_minute: -5.0 }, 3).angle.is_near(tau * 0.75, 0.01)
}

test "the bag goes where it's aimed, but stays over the cake" {
  var table = Turntable(still)
  run(edit table, Controls { ..still, squeeze: 0.0, aim: vec2(0.0, -500.0) }, 2)
  expect (table.nozzle.position.xy() - vec2(0.0, -82.0)).length() < 0.01
}

test "the bag rises with a tower, and stops before the tower reaches it" {
  table = after(still, 14)
  expect table.is_blocked() and table.nozzle.speed < 0.01
  expect table.piping.icing.heap.dabs.all(dab => dab.top < table.nozzle.position.z)
}

test "a new color shades in along the rope" {
  var table = after(still, 1)
  run(edit table, Controls { ..still, paste: Paste { color: rgb(1, 0, 0) } }, 2)
  greens = table.piping.icing.heap.dabs.map(dab => dab.paste.color.g)
  expect greens == greens.sorted().reversed()
  expect greens[0] > 0.99
    and greens.any(green => 0.4 < green < 0.6)
    and greens.any(green => green < 0.05)
}

fn read_back(table: Turntable) -> Turntable {
  bytes.try_decode<Turntable>(bytes.encode(table))?.resumed() else panic("it was refused")
}

test "a cake that's read back goes on falling and slumping just as it would have" {
  controls = Controls { ..still, turns_a_minute: 4.0, paste: Paste { warmth: each(0.0, 1.0) } }
  var table = after(controls, 3)
  var back = read_back(table)
  table.nozzle.speed = 0.0
  for squeeze in [0.0, 120.0] {
    run(edit table, Controls { ..controls, squeeze }, 2)
    run(edit back, Controls { ..controls, squeeze }, 2)
    expect is_alike(back, table)
  }
}

test "chilled icing that's read back while it sinks on a melt comes down as it would have" {
  resting = Controls { ..still, squeeze: 0.0 }
  var table = after(still, 3)
  run(edit table, resting, 2)
  table.piping.warm(vec2(26.0, 0.0), 1.0)
  run(edit table, resting, each(1, 4, 7))
  var back = read_back(table)
  run(edit table, resting, 4)
  run(edit back, resting, 4)
  expect is_alike(back, table)
}

test "nothing more leaves the bag once it's read back, and the thread holds until it's drawn out" {
  table = after(still, 3)
  var back = read_back(table)
  back.advance(Controls { ..still, squeeze: 0.0 }, 0.02)
  expect back.piping.icing.thread.beads.all(bead => not bead.is_loose())
  run(edit back, Controls { ..still, squeeze: 0.0 }, 15)
  expect back.piping.icing.in_bag == table.piping.icing.in_bag
  expect back.piping.icing.tally().in_air < 200 < table.piping.icing.tally().in_air
}

// One way to set every control, as a share of its range.
data Whim { height: u8, squeeze: u8?, spin: u8, warmth: u8, x: i8, y: i8 }

fn Whim.controls(self) -> Controls {
  Controls {
    height: 20.0 + F64(@height) * 80.0 / 255.0,
    squeeze: @squeeze.map(squeeze => 150.0 - F64(squeeze) * 120.0 / 255.0) else 0.0,
    turns_a_minute: F64(@spin) * 18.0 / 255.0,
    aim: vec2(F64(@x), F64(@y)),
    paste: Paste { warmth: F64(@warmth) / 255.0 },
  }
}

// This doesn't ask the heap what overlaps. It only lets off the last centimeter of the same rope.
fn is_on_top(dab: Dab, earlier: [Dab]) -> Bool {
  earlier.all(other => {
    is_over = (dab.spot - other.spot).length() < (dab.radius + other.radius) * 0.8
    is_own_tail = dab.place.rope == other.place.rope and dab.place.along - other.place.along < 10.0
    not is_over or is_own_tail or dab.top > other.top
  })
}

// Icing may hop up onto what it lands against, or aside, but not by as much as three ropes are
// thick.
const longest_hop = 15.0

// The furthest that any icing rose as it landed, and the furthest that any went sideways.
data Hop { up: F64 = 0.0, aside: F64 = 0.0 }

fn Hop.is_short(self) -> Bool { @up < longest_hop and @aside < longest_hop }

// Takes a step. Each bead gets its own shade of red, by which its dab is known. Its halves share
// that, so they're told apart by what they hang on to.
fn hop_in_a_step(edit table: Turntable, controls: Controls) -> Hop {
  beads = copy table.piping.icing.thread.beads
  laid = table.piping.icing.heap.dabs.size
  table.nozzle.paste.color.r = F32(table.piping.icing.in_bag) / 300_000.0
  table.step(controls)
  var hop = Hop {}, sources = List<List<Int>>()
  for dab in table.piping.icing.heap.dabs[laid..] {
    found = List.filled_by(beads.size, i => i).filter(i => {
      is_linked_alike = match beads[i].link {
        :loose => dab.place.previous is none
        :rooted(root) => dab.place.previous == root.dab
        :joined =>
          dab.place.previous is some(below) and below >= laid and sources[below - laid].has(i - 1)
      }

      is_linked_alike and beads[i].paste == dab.paste
    })

    way = found.map(i => dab.center() - beads[i].position).min_by(way => way.xy().length())
      else panic("it was in the air")
    hop = Hop { up: max(hop.up, way.z), aside: max(hop.aside, way.xy().length()) }
    sources.push(found)
  }

  hop
}

fn check_a_second(edit table: Turntable, controls: Controls) {
  for _ in 0..480 {
    laid = table.piping.icing.heap.dabs.size
    expect hop_in_a_step(edit table, controls).is_short()
    dabs = table.piping.icing.heap.dabs
    for i in laid..dabs.size {
      expect is_on_top(dabs[i], dabs[..i])
      expect dabs[i].spot.length() + dabs[i].radius < cake_radius + 1e-9 and dabs[i].top < ceiling
    }
  }

  expect table.piping.icing.thread.beads.size < 400
  expect buried_count(table.piping.icing.heap.dabs) == 0
  expect is_alike(read_back(table), table)
}

test "however the controls are thrown about, icing lands on top, and stays on the cake" (
  whims: [Whim; 6],
) {
  set_time_limit(5m)
  var table = Turntable(whims[0].controls())
  for whim in whims { check_a_second(edit table, whim.controls()) }
}

type Seconds = Int where 2 <= it <= 5

test "the same goes for a bag that's waved about near a tower" (
  seconds: Seconds,
  whims: [Whim; 3],
) {
  set_time_limit(5m)
  var table = after(still, seconds)
  for whim in whims {
    controls = whim.controls()
    check_a_second(edit table, Controls { ..controls, aim: controls.aim / 3.0 })
  }
}

// Thread that slid down the side of a tower used to land on its top, until it was above the bag.
test "a crowd of chilled towers never grows past the bag" {
  set_time_limit(120s)
  var table = Turntable(still), dice = random.new(1)
  for _ in 0..12 {
    aim = vec2(dice.float() - 0.5, dice.float() - 0.5) * 80.0
    controls = Controls {
      ..still,
      height: 20.0 + 80.0 * dice.float(),
      turns_a_minute: 18.0 * dice.float().powi(3),
      aim,
    }

    for _ in 0..8 { check_a_second(edit table, controls) }
  }
}

test "thread that's led down the side of a tower doesn't leap up or aside as it lands" {
  var table = after(still, 5)
  beside = Controls { ..still, height: 30.0, aim: vec2(25.0, 0.0) }
  for _ in 0..3 * 480 { expect hop_in_a_step(edit table, beside).is_short() }
}

// With these seeds, scraps fall down inside the crowd. In the first the nearest room is 19 mm away,
// and in the second it's 24 mm up.
test "icing that falls deep among towers doesn't leap out to land" {
  set_time_limit(120s)
  (seed, spread, seconds) = each((214, 20.0, 50), (509, 28.0, 70))
  var table = Turntable(still), dice = random.new(seed), steps_left = seconds * 480
  while steps_left > 0 {
    is_away = dice.below(3) == 0
    height = 20.0 + 80.0 * dice.float()
    distance = if is_away { 80.0 } else { spread * dice.float().sqrt() }
    aim = turned(vec2(distance, 0.0), tau * dice.float())
    longest = if table.is_blocked() { 10 } else { 1500 }
    steps = if is_away { 100 + dice.below(200) } else { 200 + dice.below(longest) }
    controls = Controls { ..still, height, squeeze: 150.0, aim }
    for _ in 0..steps { expect hop_in_a_step(edit table, controls).is_short() }
    steps_left -= steps
  }

  run(edit table, Controls { ..still, squeeze: 0.0 }, 10)
  expect table.piping.icing.tally().in_air < 200
}

// Its petals used to creep under older icing.
test "a rose that opens against an older tower gets under nothing that it landed after" {
  var table = after(still, 3)
  beside = Controls { ..still, aim: vec2(20.0, 0.0), paste: Paste { warmth: 1.0 } }
  run(edit table, Controls { ..still, squeeze: 0.0 }, 2)
  run(edit table, beside, 5)
  run(edit table, Controls { ..beside, squeeze: 0.0 }, 8)
  dabs = table.piping.icing.heap.dabs
  expect dabs.any(dab => dab.sag > 0.5 and dab.spot.length() < 18.0)
  expect buried_count(dabs) == 0
}

test "a poke finds a tower where the cake has carried it" {
  var table = after(Controls { ..still, aim: vec2(40.0, 0.0) }, 4)
  table.angle = tau / 4.0
  top = space.vec3(40.0, 0.0, 30.0)
  for (y, is_hit) in [(-40.0, false), (40.0, true)] {
    table.poke(Sight { spot: vec2(0.0, y), toward: space.vec3(0.0, 0.0, 1.0) }, vec2(0.0, 100.0))
    table.sway.step(0.02)
    expect (table.sway.moved(top).x > 40.1) == is_hit
  }
}

fn Controls.pressed(self) -> Controls { Controls { ..self, is_by_hand: true } }

fn Controls.at_rest(self) -> Controls { Controls { ..self, squeeze: 0.0, is_by_hand: false } }

// Ends the rope, and follows `next` until the bag is free, which mustn't take a third of a second.
fn check_ending(edit table: Turntable, aim: Vec2, next: Controls) {
  (in_bag, from) = (copy table.piping.icing.in_bag, table.nozzle.position.xy())
  table.end_rope(:toward(aim))
  var steps = 0, was_free = false
  while table.rope is :ending(_) {
    // The last of these steps may already squeeze out some of the next rope.
    was_free = is_free(table)
    expect steps < 160 and distance_from_stroke(table.nozzle.position.xy(), from, aim) < 1e-6
    expect hop_in_a_step(edit table, next).is_short()
    steps += 1
  }

  expect was_free and in_bag - table.piping.icing.in_bag <= 200
}

test "whatever the sliders say, a rope that's let go of comes down by its stroke" (
  whim: Whim,
  tenths_held: u8,
  tenths_dragged: u8,
  is_pressed_again: Bool,
) {
  set_time_limit(5m)
  (from, to) = (vec2(-30.0, 0.0), limited(whim.controls().aim, 60.0))
  var controls = Controls { ..whim.controls(), turns_a_minute: 0.0, aim: from }.pressed()
  var table = Turntable(controls)
  table.advance(controls, F64(tenths_held % 20) / 10.0)
  for step in 1..=20 {
    controls.aim = from.mix(to, F64(step) / 20.0)
    table.advance(controls, F64(tenths_dragged % 10) / 200.0)
  }

  away = Controls { ..controls, aim: vec2(0.0, 80.0) }
  check_ending(edit table, controls.aim, if is_pressed_again { away } else { away.at_rest() })
  run(edit table, away.at_rest(), 2)
  expect table.piping.icing.tally().in_air < 200
  for dab in table.piping.icing.heap.dabs { expect distance_from_stroke(dab.spot, from, to) < 25.0 }
}

test "a rope that a flow left on the bag ends where it hangs, however long it has hung" (
  whim: Whim,
  tenths_flowing: u8,
  tenths_hanging: u8,
  is_pressed: Bool,
) {
  set_time_limit(5m)
  controls = Controls { ..whim.controls(), aim: limited(whim.controls().aim, 60.0) }
  var table = Turntable(controls)
  table.advance(controls, F64(tenths_flowing % 20) / 10.0)
  table.advance(controls.at_rest(), F64(tenths_hanging % 30) / 10.0)
  away = Controls { ..still, aim: vec2(0.0, 80.0) }
  check_ending(edit table, controls.aim, if is_pressed { away.pressed() } else { away.at_rest() })
}

test "however the bag is pressed and let go near a tower, it's soon free, and drags nothing" (
  seconds: Seconds,
  whims: [(Whim, u8); 6],
) {
  set_time_limit(5m)
  var table = after(still, seconds), aim = still.aim
  for (whim, steps) in whims {
    controls = Controls { ..whim.controls(), aim: whim.controls().aim / 3.0 }
    next = if controls.squeeze > 0.0 { controls.pressed() } else { controls }
    check_ending(edit table, aim, next)
    for _ in 0..Int(steps) * 2 { expect hop_in_a_step(edit table, next).is_short() }
    aim = next.aim
  }

  expect buried_count(table.piping.icing.heap.dabs) == 0 and is_alike(read_back(table), table)
}

test "a bag at its ceiling is freed from a tower that blocks it" {
  set_time_limit(120s)
  controls = Controls { ..still, height: each(20.0, 100.0), squeeze: 150.0 }.pressed()
  var table = Turntable(controls)
  while not table.is_blocked() { table.advance(controls, 0.05) }
  table.advance(controls, each(0.0, 0.5))
  expect not is_free(table)
  check_ending(edit table, controls.aim, controls.at_rest())
}

test "a low bag is freed at any moment as it's run into the side of a tower" {
  set_time_limit(120s)
  beside = Controls { ..still, height: 20.0, aim: vec2(50.0, 0.0) }.pressed()
  var table = after(still, 6)
  run(edit table, beside, 2)
  for _ in 0..80 {
    table.advance(Controls { ..beside, aim: still.aim }, 2.0 * step_seconds)
    var ended = copy table
    check_ending(edit ended, still.aim, beside)
  }
}

test "a bag that has just run out is freed too" {
  set_time_limit(120s)
  var controls = Controls { ..still, height: 30.0, squeeze: 150.0, turns_a_minute: 18.0 }.pressed()
  var table = Turntable(controls), tenths = 0
  while table.piping.icing.in_bag > 0 {
    controls.aim.x = 80.0 - F64(tenths % 500) / 10.0
    table.advance(controls, 0.1)
    tenths += 1
  }

  expect not is_free(table)
  check_ending(edit table, controls.aim, controls.at_rest())
}

test "a press falls as a steady flow does, and leaves the bag as much icing" {
  var pressed = after(still.pressed(), 2), steady = after(still, 2)
  expect is_alike(pressed, steady)
  pressed.end_rope(:toward(still.aim))
  run(edit pressed, still.at_rest(), 1)
  run(edit steady, still.at_rest(), 1)
  expect pressed.piping.icing.in_bag == steady.piping.icing.in_bag
}

test "a turning stand goes on turning, and carries the end of the rope with it" {
  turning = Controls { ..still, turns_a_minute: 18.0, aim: vec2(60.0, 0.0) }
  var table = after(turning.pressed(), 1)
  table.end_rope(:toward(turning.aim))
  run(edit table, turning.at_rest(), 2)
  expect is_free(table) and table.angle == after(turning, 3).angle

  // The cake had turned by 2.4 radians when the rope came off the bag.
  last = table.piping.icing.heap.dabs.last() else panic("some icing has landed")
  expect (turned(last.spot, 2.4) - turning.aim).length() < 25.0
}

// Steps until some icing leaves the bag, and returns how many seconds that took.
fn wait_for_icing(edit table: Turntable, controls: Controls) -> F64 {
  var steps = 0
  in_bag = copy table.piping.icing.in_bag
  while table.piping.icing.in_bag == in_bag {
    table.step(controls)
    steps += 1
  }

  F64(steps) * step_seconds
}

test "the next press starts a rope at its own place, and is only late if it comes at once" {
  set_time_limit(120s)
  first = Controls { ..still, squeeze: each(30.0, 150.0), aim: vec2(-80.0, 0.0) }
  second = Controls { ..first, aim: vec2(each(-80.0, -30.0, 80.0), 0.0) }
  pause = each(0.0, 0.1, 0.26, 1.0)
  between = if pause == 1.0 and each(true, false) { second.at_rest() } else { first.at_rest() }
  var table = after(first.pressed(), 1), unended = after(first, 1)
  table.end_rope(:toward(first.aim))
  table.advance(between, pause)
  unended.advance(between, pause)
  delay = wait_for_icing(edit table, second.pressed()) - wait_for_icing(edit unended, second)
  expect delay <= if pause < 1.0 { 0.7 } else { 0.0 }
  run(edit table, second.pressed(), 3)
  dabs = table.piping.icing.heap.dabs
  starts = long_ropes(dabs).map(rope => dabs[rope])
  expect starts.size == 2 and (starts[1].spot - second.aim).length() < 10.0
}

test "a moment from the middle of a press, or of its ending, ends its rope when it comes back" {
  var table = after(still.pressed(), 1)
  if each(true, false) {
    table.end_rope(:toward(still.aim))
    table.advance(still.at_rest(), 0.1)
  }

  var back = if each(true, false) { read_back(table) } else { table.in_place_of(table) }
  expect is_alike(back, table) and not is_free(back)
  run(edit back, Controls { ..still.at_rest(), aim: vec2(70.0, 0.0) }, 2)
  expect is_free(back) and back.piping.icing.in_bag == table.piping.icing.in_bag
  expect back.piping.icing.heap.dabs.all(dab => dab.spot.length() < 20.0)
}

// When the whole rope went slack, these climbed on each other until they blocked the bag.
test "a row of short presses stays a low ridge" {
  set_time_limit(120s)
  var controls = Controls { ..still, height: 48.0, squeeze: 100.0, paste: Paste { warmth: 0.2 } }
  controls.aim = vec2(66.0, -30.0)
  var table = after(controls.at_rest(), each(1, 2, 3))
  for _ in 0..22 {
    table.advance(controls.pressed(), 0.5)
    table.end_rope(:toward(controls.aim))
    run(edit table, controls.at_rest(), 1)
    controls.aim.x -= 6.0
  }

  expect table.piping.icing.heap.dabs.all(dab => dab.top < 55.0)
}
