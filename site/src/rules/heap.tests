import ./space { vec2 }

// Two of these overlap when they're less than 3.4 mm apart.
pub fn dab_at(x: F64, y: F64, rope: Int, along: F64 = 0.0) -> Dab {
  Dab { units: 20, spot: vec2(x, y), radius: 2.0, thickness: 4.0, place: Place { rope, along } }
}

fn tops(dabs: [Dab]) -> List<F64> {
  var heap = Heap()
  for dab in dabs { heap.land(dab) }
  heap.dabs.map(dab => dab.top.round_to(3))
}

test "dabs stack where they're in line, and lie on the cake where they miss" {
  expect tops([dab_at(0.0, 0.0, 1), dab_at(0.0, 0.0, 2), dab_at(3.5, 0.0, 3)]) == [4.0, 8.0, 4.0]
}

test "a dab that's half over another rides on its shoulder" {
  expect tops([dab_at(0.0, 0.0, 1), dab_at(0.0, 1.7, 2)]) == [4.0, 7.0]
}

test "a rope lies flat along itself, and climbs where it crosses itself" {
  rope = [dab_at(0.0, 0.0, 1), dab_at(1.5, 0.0, 1, along: 1.5), dab_at(0.0, 0.0, 1, along: 30.0)]
  expect tops(rope) == [4.0, 4.0, 8.0]
}

test "a dab bridges a small hollow, but doesn't hang in the air" {
  expect tops([Dab { ..dab_at(0.0, 0.0, 1), top: 5.0 }]) == [5.0]
  expect tops([Dab { ..dab_at(0.0, 0.0, 1), top: 50.0 }]) == [6.0]
}

test "two ropes only brush until they're 85% of their radii apart" {
  expect tops([dab_at(0.0, 0.0, 1), dab_at(3.41, 0.0, 2)]) == [4.0, 4.0]
  expect tops([dab_at(0.0, 0.0, 1), dab_at(3.39, 0.0, 2)]) == [4.0, 4.023]
}

test "a rope is one body with only its last width and a half" {
  expect tops([dab_at(0.0, 0.0, 1), dab_at(0.0, 0.0, 1, along: 5.99)]) == [4.0, 4.0]
  expect tops([dab_at(0.0, 0.0, 1), dab_at(0.0, 0.0, 1, along: 6.0)]) == [4.0, 8.0]
}
