import ./slump { coils }
import ../rules/paste { Share }
import ../rules/space { vec2, vec3 }

const top = vec3(0.0, 0.0, 50.0)

fn poked(warmth: Share) -> Sway {
  tower = coils([warmth; 12]).heap
  var sway = Sway()
  sway.poke(tower, tower.dabs[300], vec2(150.0, 0.0))
  sway
}

// Counts how often the top swings more than a millimeter out to the other side, in ten seconds.
fn swings(edit sway: Sway) -> Int {
  var count = 0, side = 1.0
  for _ in 0..4800 {
    sway.step(1.0 / 480.0)
    if sway.moved(top).x * side > 1.0 { (count, side) = (count + 1, -side) }
  }

  count
}

test "a chilled tower swings to and fro, and ends up where it was" {
  var sway = poked(0.0)
  expect swings(edit sway) >= 8
  expect sway.moved(top) == top
}

test "a warm pile gives once, and doesn't swing back past the middle" {
  var sway = poked(1.0)
  expect swings(edit sway) == 1
}

test "a tower's foot stays put, and so does the next tower" {
  var sway = poked(0.0)
  for _ in 0..50 { sway.step(1.0 / 480.0) }
  expect sway.moved(top).x > 8.0
  point = each(vec3(7.0, 0.0, 0.0), vec3(0.0, 40.0, 50.0))
  expect sway.moved(point) == point
}

type Layers = Int where 1 <= it <= 12

// A stack of chilled coils near the middle of the cake, and a poke that it gets.
data Poke { x: i8, y: i8, layers: Layers, push_x: i8, push_y: i8 }

test "however piles are poked, what's above the cake or other icing stays above it" (
  pokes: [Poke; 4],
) {
  var sway = Sway()
  for poke in pokes {
    pile = coils(List.filled(poke.layers, 0.0), center: vec2(F64(poke.x), F64(poke.y)) / 4.0).heap
    sway.poke(pile, pile.dabs[0], vec2(F64(poke.push_x), F64(poke.push_y)) * 8.0)
    for _ in 0..5 {
      for _ in 0..8 { sway.step(1.0 / 480.0) }
      for x in -40..=40 by 8 {
        for y in -40..=40 by 8 { expect_layers_in_order(sway, vec2(F64(x), F64(y))) }
      }
    }
  }
}

fn expect_layers_in_order(sway: Sway, spot: Vec2) {
  heights = [0.0, 1.0, 2.0, 4.0, 8.0, 16.0, 32.0, 64.0].map(z => sway.moved(above(spot, z)).z)
  expect heights[0] == 0.0
  for i in 1..heights.size { expect heights[i] > heights[i - 1] }
}
