import ../rules/paste { Paste, Share }

// A straight thread of 12 beads, 2 mm apart and 16 square millimeters thick, from a nozzle at the
// origin.
fn sticking_out(direction: Vec3, warmth: Share = 0.0) -> Thread {
  var thread = Thread()
  for i in reverse 0..12 {
    thread.extend(32, Paste { warmth }, direction * (2.0 * F64(i)))
  }

  thread
}

test "a hanging thread stretches at the rate that its weight and viscosity give" {
  tip = velocities(sticking_out(vec3(0.0, 0.0, -1.0)), 100.0)[0]

  // The ten rods below the nozzle carry 1 + 2 + … + 10 beads between them.
  expected = 55.0 * 32.0 * gravity * 2.0 / (3.0 * stringiness * chilled_viscosity * 16.0)
  expect tip.z.is_near(-expected, expected * 0.02)
  expect tip.xy().length() < 1e-9
}

test "a thread that's held level droops, and a warm one droops faster" {
  chilled = velocities(sticking_out(vec3(1.0, 0.0, 0.0)), 100.0)
  warm = velocities(sticking_out(vec3(1.0, 0.0, 0.0), warmth: 1.0), 100.0)
  expect warm[0].z < chilled[0].z < chilled[5].z < chilled[9].z < 0.0
  expect chilled[10].length() < 1e-3
}

test "a piece that has broken off falls freely" {
  var thread = Thread()
  for height in [0.0, 2.0, 90.0, 92.0] { thread.extend(32, Paste {}, vec3(0.0, 0.0, height)) }
  thread.snap()
  expect velocities(thread, 0.001)[1].z.is_near(-gravity * 0.001, 0.05)
}

test "a slack thread stretches ten times as fast, but for what the air takes off" {
  var thread = sticking_out(vec3(0.0, 0.0, -1.0))
  stiff = velocities(thread, 100.0)[0].z
  for i in 0..thread.beads.size { thread.slacken(i) }
  expect 9.0 < velocities(thread, 100.0)[0].z / stiff < 10.0
}
