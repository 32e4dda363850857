import shading { rgb }
import ../rules/space { vec2 }

pub const still = Controls {
  height: 45.0,
  squeeze: 120.0,
  turns_a_minute: 0.0,
  aim: vec2(0.0, 0.0),
}

// Runs for a number of seconds, at 30 frames a second.
pub fn run(edit table: Turntable, controls: Controls, seconds: Int) {
  for _ in 0..seconds * 30 { table.advance(controls, 1.0 / 30.0) }
}

pub fn after(controls: Controls, seconds: Int) -> Turntable {
  var table = Turntable(controls)
  run(edit table, controls, seconds)
  table
}

test "the cake turns as fast as it's told to, either way" {
  dry = Controls { ..still, squeeze: 0.0 }
  expect after(Controls { ..dry, turns_a_minute: 5.0 }, 3).angle.is_near(tau / 4.0, 0.01)
  expect after(Controls { ..dry, turns_a_minute: -5.0 }, 3).angle.is_near(tau * 0.75, 0.01)
}

test "the bag goes where it's aimed, but stays over the cake" {
  var table = Turntable(still)
  run(edit table, Controls { ..still, squeeze: 0.0, aim: vec2(0.0, -500.0) }, 2)
  expect (table.nozzle.position.xy() - vec2(0.0, -82.0)).length() < 0.01
}

test "the bag rises with a tower, and stops before the tower reaches it" {
  table = after(still, 14)
  expect table.is_blocked() and table.nozzle.speed < 0.01
  expect table.piping.icing.heap.dabs.all(dab => dab.top < table.nozzle.position.z)
}

test "a new color shades in along the rope" {
  var table = after(still, 1)
  run(edit table, Controls { ..still, paste: Paste { color: rgb(1, 0, 0) } }, 2)
  greens = table.piping.icing.heap.dabs.map(dab => dab.paste.color.g)
  expect greens == greens.sorted().reversed()
  expect greens[0] > 0.99
    and greens.any(green => 0.4 < green < 0.6)
    and greens.any(green => green < 0.05)
}
