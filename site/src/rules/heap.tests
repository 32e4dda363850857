import ./dab { Place }
import ./space { vec2 }

// Two of these overlap when they're less than 3.4 mm apart.
pub fn dab_at(x: F64, y: F64, rope: Int, along: F64 = 0.0) -> Dab {
  Dab { units: 20, spot: vec2(x, y), radius: 2.0, thickness: 4.0, place: Place { rope, along } }
}

fn tops(dabs: [Dab]) -> List<F64> {
  var heap = Heap()
  for dab in dabs { heap.land(dab) }
  heap.dabs.map(dab => dab.top.round_to(3))
}

test "dabs stack where they're in line, and lie on the cake where they miss" {
  expect tops([dab_at(0.0, 0.0, 0), dab_at(0.0, 0.0, 1), dab_at(3.5, 0.0, 2)]) == [4.0, 8.0, 4.0]
}

test "a dab that's half over another rides on its shoulder" {
  expect tops([dab_at(0.0, 0.0, 0), dab_at(0.0, 1.7, 1)]) == [4.0, 7.0]
}

test "a rope lies flat along itself, and climbs where it crosses itself" {
  rope = [dab_at(0.0, 0.0, 0), dab_at(1.5, 0.0, 0, along: 1.5), dab_at(0.0, 0.0, 0, along: 30.0)]
  expect tops(rope) == [4.0, 4.0, 8.0]
}

test "a dab bridges a small hollow, but doesn't hang in the air" {
  expect tops([Dab { ..dab_at(0.0, 0.0, 0), top: 5.0 }]) == [5.0]
  expect tops([Dab { ..dab_at(0.0, 0.0, 0), top: 50.0 }]) == [6.0]
}

test "two ropes only brush until they're 85% of their radii apart" {
  expect tops([dab_at(0.0, 0.0, 0), dab_at(3.41, 0.0, 1)]) == [4.0, 4.0]
  expect tops([dab_at(0.0, 0.0, 0), dab_at(3.39, 0.0, 1)]) == [4.0, 4.023]
}

test "a rope is one body with only its last width and a half" {
  expect tops([dab_at(0.0, 0.0, 0), dab_at(0.0, 0.0, 0, along: 5.99)]) == [4.0, 4.0]
  expect tops([dab_at(0.0, 0.0, 0), dab_at(0.0, 0.0, 0, along: 6.0)]) == [4.0, 8.0]
}

fn settled(dabs: [Dab], index: Int, shape: Dab) -> Dab {
  var heap = Heap()
  for dab in dabs { heap.land(dab) }
  heap.settle(index, shape)
  heap.dabs[index]
}

test "a dab can flatten, but not rise, or sink into the cake" {
  (asked, given) = each((3.0, 3.0), (9.0, 4.0), (0.0, 2.0))
  dab = dab_at(0.0, 0.0, 0)
  after = settled([dab], 0, Dab { ..dab, top: asked, thickness: asked })
  expect after.top == given and after.thickness == given
}

test "a dab can creep as far as the rim, and no further" {
  (asked, given) = each((90.0, 90.0), (90.1, 89.0))
  expect settled([dab_at(89.0, 0.0, 0)], 0, dab_at(asked, 0.0, 0)).spot.x == given
}

test "a dab sinks as far as the top of an older one, and no further" {
  (asked, given) = each((5.0, 5.0), (3.0, 4.0))
  upper = Dab { ..dab_at(0.0, 0.0, 1), thickness: 2.0 }
  expect settled([dab_at(0.0, 0.0, 0), upper], 1, Dab { ..upper, top: asked }).top == given
}

test "a dab can't creep under an older one or over a newer one, but can still sink" {
  // The last of these lies on the cake, beside a stack of two.
  dabs = [dab_at(0.0, 0.0, 0), dab_at(0.0, 0.0, 1), dab_at(-4.0, 0.0, 2)]
  (index, asked, given, top) =
    each((2, -3.5, -3.5, 3.0), (2, -3.0, -4.0, 3.0), (1, -0.5, -0.5, 7.0), (1, -1.0, 0.0, 7.0))
  after = settled(dabs, index, Dab { ..dab_at(asked, 0.0, index), top, thickness: 3.0 })
  expect (after.spot.x, after.top) == (given, top)
}

test "dabs are put back as they were, unless one is under an older one or in the cake" {
  (top, is_lawful) = each((8.0, true), (6.0, true), (5.9, false))
  (lower, upper) = (Dab { ..dab_at(0.0, 0.0, 0), top: 6.0 }, Dab { ..dab_at(3.3, 0.0, 1), top })
  expect (Heap.of([lower, upper])?.dabs == [lower, upper]) == is_lawful
  expect (Heap.of([lower, upper]) is none) == not is_lawful
  expect Heap.of([Dab { ..lower, top: 3.9 }]) is none
}

test "a dab lands on top of those that were put back, and can't sink under them" {
  var heap = Heap.of([Dab { ..dab_at(0.0, 0.0, 0), top: 6.0 }]) else panic("it's lawful")
  expect heap.land(dab_at(0.0, 0.0, 1)) == 10.0
  heap.settle(1, Dab { ..heap.dabs[1], top: 4.0 })
  expect heap.dabs[1].top == 6.0
}
