import ./space { vec3 }

fn shares(icing: Icing) -> (Int, Int, Int) {
  tally = icing.tally()
  (tally.in_bag, tally.in_air, tally.laid_down)
}

test "units go from the bag to the air, and from there to the cake" {
  var icing = Icing()
  icing.squeeze(32, Paste {}, vec3(0.0, 0.0, 2.0))
  icing.squeeze(20, Paste {}, vec3(2.0, 0.0, 2.0))
  expect shares(icing) == (299_948, 52, 0)
  icing.land(0)
  expect shares(icing) == (299_948, 20, 32)
}

test "the bag gives what it has left, and then nothing" {
  var icing = Icing()
  for wanted in [299_990, 32, 32] { icing.squeeze(wanted, Paste {}, Vec3.zero()) }
  expect icing.thread.beads.map(bead => Int(bead.units)) == [299_990, 10]
}

test "beads that were joined in the air make one rope, and a break starts another" {
  var icing = Icing()
  for x in [0.0, 2.0, 60.0] { icing.squeeze(32, Paste {}, vec3(x, 0.0, 2.0)) }
  icing.snap()
  for _ in 0..3 { icing.land(0) }
  expect icing.heap.dabs.map(dab => dab.place.rope) == [0, 0, 2]
  expect icing.heap.dabs.map(dab => dab.place.previous) == [none, some(0), none]
}

test "a bead lands where it was, out of the cake, and doesn't hang in the air" {
  // A drop of 50 units is 2 mm in radius, so it rests with its top at 3.4 mm.
  (height, top) = each((-5.0, 3.4), (2.0, 4.0), (40.0, 5.4))
  var icing = Icing()
  icing.squeeze(50, Paste {}, vec3(7.0, -3.0, height))
  icing.land(0)
  dab = icing.heap.dabs[0]
  expect (dab.spot.x, dab.spot.y, dab.top.round_to(1)) == (7.0, -3.0, top)
}

test "icing is read back only if its units add up to the batch" {
  var icing = Icing()
  for x in [0.0, 2.0] { icing.squeeze(32, Paste {}, vec3(x, 0.0, 2.0)) }
  icing.land(0)
  in_bag = each(299_935, 299_936, 299_937)
  written = bytes.encode(Unchecked { in_bag, thread: icing.thread, heap: icing.heap })
  expect bytes.try_decode<Icing>(written) == if in_bag == 299_936 { some(icing) } else { none }
}

data Unchecked is Bytes { in_bag: Int, thread: Thread, heap: Heap }
