import ../rules/paste { Share }

// Pipes for a while from a nozzle that travels along the x axis.
fn pipe(edit piping: Piping, from_x: F64, to_x: F64, seconds: F64, speed: F64 = 60.0) {
  steps = (seconds / step_seconds).to_int_clamped()
  for step in 0..steps {
    x = space.mix(from_x, to_x, F64(step) / F64(steps))
    piping.step(Nozzle { position: vec3(x, 0.0, 55.0), speed })
  }
}

fn rope_count(piping: Piping) -> Int {
  piping.icing.heap.dabs.count(dab => dab.place.previous is none)
}

test "a thread that falls on one spot buckles to every side, and doesn't break" {
  var piping = Piping()
  pipe(edit piping, 0.0, 0.0, 4.0)
  spots = piping.icing.heap.dabs.map(dab => dab.spot)
  expect spots.any(spot => spot.x > 3.0) and spots.any(spot => spot.x < -3.0)
  expect spots.any(spot => spot.y > 3.0) and spots.any(spot => spot.y < -3.0)
  expect rope_count(piping) == 1
}

test "a thread that's dragged faster than it falls lies straight and flat" {
  var piping = Piping()
  pipe(edit piping, -85.0, 85.0, 1.8)
  expect piping.icing.heap.dabs.size > 30
  expect piping.icing.heap.dabs[10..].all(dab => dab.spot.y.abs() < 0.5 and dab.top < 5.0)
}

test "when the squeezing stops, the thread thins, breaks and comes down" {
  var piping = Piping()
  pipe(edit piping, -60.0, 0.0, 2.0)
  in_bag = piping.icing.in_bag
  pipe(edit piping, 0.0, 80.0, 4.0, speed: 0.0)
  expect piping.icing.in_bag == in_bag
  expect piping.icing.thread.beads[0].is_loose()
  expect piping.icing.tally().in_air < 400
}

// The cross section that each bead had when it broke off, as the bag is lifted away from a thread
// that hangs high over the cake. This measures the gaps, and doesn't ask the thread.
fn sections_at_breaks(warmth: Share) -> List<F64> {
  var piping = Piping(), sections = List<F64>()
  var nozzle = Nozzle { position: vec3(0.0, 0.0, 5000.0), speed: 100.0, paste: Paste { warmth } }
  for _ in 0..200 { piping.step(nozzle) }
  nozzle.speed = 0.0
  for _ in 0..2000 {
    nozzle.position.z += 0.1
    piping.step(nozzle)
    beads = piping.icing.thread.beads
    for i in 1..beads.size {
      gap = (beads[i].position - beads[i - 1].position).length()
      if beads[i].is_loose() { sections.push(F64(beads[i].units) / gap) }
    }

    if not sections.is_empty() { break }
  }

  sections
}

test "a thread that's drawn out first breaks just as it gets thinner than its strength" {
  (warmth, strength) = each((0.0, 3.0), (0.5, 2.25), (1.0, 1.5))
  sections = sections_at_breaks(warmth)
  expect not sections.is_empty()
  for section in sections { expect strength * 0.9 < section < strength }
}
