import ../rules/paste { Share }

// Pipes for a while from a nozzle that travels along the x axis.
fn pipe(edit piping: Piping, from_x: F64, to_x: F64, seconds: F64, speed: F64 = 60.0) {
  steps = (seconds / step_seconds).to_int_clamped()
  for step in 0..steps {
    x = space.mix(from_x, to_x, F64(step) / F64(steps))
    piping.step(Nozzle { position: vec3(x, 0.0, 55.0), speed })
  }
}

fn rope_count(piping: Piping) -> Int {
  piping.icing.heap.dabs.count(dab => dab.place.previous is none)
}

test "a thread that falls on one spot buckles to every side, and doesn't break" {
  var piping = Piping()
  pipe(edit piping, 0.0, 0.0, 4.0)
  spots = piping.icing.heap.dabs.map(dab => dab.spot)
  expect spots.any(spot => spot.x > 3.0) and spots.any(spot => spot.x < -3.0)
  expect spots.any(spot => spot.y > 3.0) and spots.any(spot => spot.y < -3.0)
  expect rope_count(piping) == 1
}

test "a thread that's dragged faster than it falls lies straight and flat" {
  var piping = Piping()
  pipe(edit piping, -85.0, 85.0, 1.8)
  expect piping.icing.heap.dabs.size > 30
  expect piping.icing.heap.dabs[10..].all(dab => dab.spot.y.abs() < 0.5 and dab.top < 5.0)
}

test "when the squeezing stops, the thread thins, breaks and comes down" {
  var piping = Piping()
  pipe(edit piping, -60.0, 0.0, 2.0)
  in_bag = piping.icing.in_bag
  pipe(edit piping, 0.0, 80.0, 4.0, speed: 0.0)
  expect piping.icing.in_bag == in_bag
  expect piping.icing.thread.beads[0].is_loose()
  expect piping.icing.tally().in_air < 400
}

// The cross section that each bead had when it broke off, as the bag is lifted away from a thread
// that hangs high over the cake. This measures the gaps, and doesn't ask the thread.
fn sections_at_breaks(warmth: Share) -> List<F64> {
  var piping = Piping(), sections = List<F64>()
  var nozzle = Nozzle { position: vec3(0.0, 0.0, 5000.0), speed: 100.0, paste: Paste { warmth } }
  for _ in 0..200 { piping.step(nozzle) }
  nozzle.speed = 0.0
  for _ in 0..2000 {
    nozzle.position.z += 0.1
    piping.step(nozzle)
    beads = piping.icing.thread.beads
    for i in 1..beads.size {
      gap = (beads[i].position - beads[i - 1].position).length()
      if beads[i].is_loose() { sections.push(F64(beads[i].units) / gap) }
    }

    if not sections.is_empty() { break }
  }

  sections
}

test "a thread that's drawn out first breaks just as it gets thinner than its strength" {
  (warmth, strength) = each((0.0, 3.0), (0.5, 2.25), (1.0, 1.5))
  sections = sections_at_breaks(warmth)
  expect not sections.is_empty()
  for section in sections { expect strength * 0.9 < section < strength }
}

// Pinches until the nozzle is free, and returns how many steps that took.
fn pinch_off(edit piping: Piping, nozzle: Nozzle) -> Int {
  var steps = 0
  while piping.holds_rope() and steps < 480 {
    piping.step(Nozzle { ..nozzle, speed: 0.0 }, is_pinching: true)
    steps += 1
  }

  steps
}

test "a pinch draws the rope out to a point, which breaks as it gets thinner than its strength" {
  (warmth, strength) = each((0.0, 3.0), (0.5, 2.25), (1.0, 1.5))
  position = vec3(0.0, 0.0, each(30.0, 100.0))
  nozzle = Nozzle { position, speed: 100.0, paste: Paste { warmth } }
  var piping = Piping()
  for _ in 0..each(50, 300) { piping.step(nozzle) }
  in_bag = piping.icing.in_bag
  expect 10 < pinch_off(edit piping, nozzle) < 24 and piping.icing.in_bag == in_bag
  [.., shoulder, point, neck, last] = piping.icing.thread.beads else panic("the rope has gone")
  expect strength * 0.8 < F64(neck.units) / (neck.position - point.position).length() < strength
  expect neck.is_loose() and point.units < shoulder.units <= 16 and neck.units + last.units <= 40
}

test "a last drop is no rope, whether it's left by a pinch or by a thread that broke by itself" {
  var piping = Piping()
  expect not piping.holds_rope()
  pipe(edit piping, -60.0, 0.0, 2.0)
  expect piping.holds_rope()
  if each(true, false) {
    _ = pinch_off(edit piping, Nozzle { position: vec3(0.0, 0.0, 55.0), speed: 0.0 })
  } else {
    pipe(edit piping, 0.0, 80.0, 4.0, speed: 0.0)
  }

  expect not piping.holds_rope()
}

// Left stiff, the first topples to 20 mm, and the second leaves a stub sticking out of its pile.
test "a rope whose tip goes slack comes down where it stood, and leaves no stub" {
  (height, speed, steps) = each((50.0, 30.0, 720), (35.0, 107.0, 500))
  nozzle = Nozzle { position: vec3(0.0, 0.0, height), speed }
  var piping = Piping()
  for _ in 0..steps { piping.step(nozzle) }
  _ = pinch_off(edit piping, nozzle)
  piping.slacken()
  for _ in 0..3 * 480 { piping.step(Nozzle { ..nozzle, speed: 0.0 }) }
  expect piping.icing.heap.dabs.all(dab => dab.spot.length() < 15.0)
  expect piping.icing.thread.beads.map(bead => bead.is_slack) == [false, false]
}
