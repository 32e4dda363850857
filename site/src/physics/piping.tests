// Pipes for a while from a nozzle that travels along the x axis.
fn pipe(edit piping: Piping, from_x: F64, to_x: F64, seconds: F64, speed: F64 = 60.0) {
  steps = (seconds / step_seconds).to_int_clamped()
  for step in 0..steps {
    x = space.mix(from_x, to_x, F64(step) / F64(steps))
    piping.step(Nozzle { position: vec3(x, 0.0, 55.0), speed })
  }
}

fn rope_count(piping: Piping) -> Int {
  piping.icing.heap.dabs.count(dab => dab.place.previous is none)
}

test "a thread that falls on one spot buckles to every side, and doesn't break" {
  var piping = Piping()
  pipe(edit piping, 0.0, 0.0, 4.0)
  spots = piping.icing.heap.dabs.map(dab => dab.spot)
  expect spots.any(spot => spot.x > 3.0) and spots.any(spot => spot.x < -3.0)
  expect spots.any(spot => spot.y > 3.0) and spots.any(spot => spot.y < -3.0)
  expect rope_count(piping) == 1
}

test "a thread that's dragged faster than it falls lies straight and flat" {
  var piping = Piping()
  pipe(edit piping, -85.0, 85.0, 1.8)
  expect piping.icing.heap.dabs.size > 30
  expect piping.icing.heap.dabs[10..].all(dab => dab.spot.y.abs() < 0.5 and dab.top < 5.0)
}

test "when the squeezing stops, the thread thins, breaks and comes down" {
  var piping = Piping()
  pipe(edit piping, -60.0, 0.0, 2.0)
  in_bag = piping.icing.in_bag
  pipe(edit piping, 0.0, 80.0, 4.0, speed: 0.0)
  expect piping.icing.in_bag == in_bag
  expect piping.icing.thread.beads[0].is_loose()
  expect piping.icing.tally().in_air < 400
}
