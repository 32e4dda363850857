import ./slump { coils }
import ../rules/paste { Share }
import ../rules/space { vec2, vec3 }

const top = vec3(0.0, 0.0, 50.0)

fn poked(warmth: Share) -> Sway {
  tower = coils([warmth; 12]).heap
  var sway = Sway()
  sway.poke(tower, tower.dabs[300], vec2(150.0, 0.0))
  sway
}

// Counts how often the top swings more than a millimeter out to the other side, in ten seconds.
fn swings(edit sway: Sway) -> Int {
  var count = 0, side = 1.0
  for _ in 0..4800 {
    sway.step(1.0 / 480.0)
    if sway.moved(top).x * side > 1.0 { (count, side) = (count + 1, -side) }
  }

  count
}

test "a chilled tower swings to and fro, and ends up where it was" {
  var sway = poked(0.0)
  expect swings(edit sway) >= 8
  expect sway.moved(top) == top
}

test "a warm pile gives once, and doesn't swing back past the middle" {
  var sway = poked(1.0)
  expect swings(edit sway) == 1
}

test "a tower's foot stays put, and so does the next tower" {
  var sway = poked(0.0)
  for _ in 0..50 { sway.step(1.0 / 480.0) }
  expect sway.moved(top).x > 8.0
  point = each(vec3(7.0, 0.0, 0.0), vec3(0.0, 40.0, 50.0))
  expect sway.moved(point) == point
}
