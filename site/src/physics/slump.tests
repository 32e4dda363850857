import math { tau }
import ../rules/paste { Paste, Share }
import ../rules/space { above, turned }

// Lays a stack of coils, 7 mm in radius, with one for each warmth. Each is `drift` from the last.
pub fn coils(warmths: [Share], center: Vec2 = Vec2.zero(), drift: Vec2 = Vec2.zero()) -> Icing {
  var icing = Icing()
  add_coils(edit icing, warmths, center, drift)
  icing
}

fn add_coils(edit icing: Icing, warmths: [Share], center: Vec2, drift: Vec2) {
  for layer, warmth in warmths {
    for i in 0..30 {
      turns = F64(i) / 30.0
      spot = center + drift * (F64(layer) + turns) + turned(vec2(7.0, 0.0), tau * turns)
      icing.squeeze(32, Paste { warmth }, above(spot, 0.0))
    }
  }

  while not icing.thread.beads.is_empty() { icing.land(0) }
}

// Each step is a thirtieth of a second.
fn slump_for(edit slump: Slump, edit icing: Icing, steps: Int) {
  var grid = Grid()
  for _ in 0..steps {
    grid.rebuild(icing.heap)
    slump.step(edit icing, grid, 1.0 / 30.0)
  }
}

fn cooled(take icing: Icing) -> Icing {
  var slump = Slump()
  slump_for(edit slump, edit icing, 12 * 30)
  icing
}

fn height(icing: Icing) -> F64 { icing.heap.dabs.map(dab => F64(dab.top)).max() else 0.0 }
fn reach(dabs: [Dab]) -> F64 { dabs.sum(dab => dab.spot.length()) / F64(dabs.size) }

test "chilled icing stays just as it landed" {
  tower = coils([0.0; 8])
  expect cooled(tower) == tower
}

test "warm coils sink, and the lower ones open out around the top one" {
  tower = coils([1.0; 8])
  rose = cooled(tower)
  expect height(rose) < height(tower) * 0.55
  dabs = rose.heap.dabs
  expect reach(dabs[..30]) > reach(dabs[120..150]) > 10.0 > reach(dabs[210..])
  expect dabs.all(dab => dab.paste.warmth == 0.0 and dab.top >= dab.thickness)
}

test "the warmer it is, the lower it ends up" {
  heights = [0.0, 0.4, 0.7, 1.0].map(warmth => height(cooled(coils([warmth; 6]))))
  expect heights[0] > heights[1] > heights[2] > heights[3]
}

test "chilled coils come down with the warm ones that they stand on, and keep their shape" {
  tower = coils([1.0, 1.0, 1.0, 1.0, 0.0, 0.0])
  settled = cooled(tower)
  expect height(settled) < height(tower) - 6.0
  expect settled.heap.dabs[120..].all(
    dab => dab.sag == 0.0 and dab.spot.length().is_near(7.0, 1e-9)
  )
}

test "a leaning tower that's melted at its foot leaves none of its top in the air" {
  var tower = coils([0.0; 20], drift: vec2(2.0, 0.0))
  warm(edit tower, vec2(0.0, 0.0), 2.0)
  expect floating_count(cooled(tower).heap.dabs) == 0
}

// A few more coils for a tower, how they lean, where the torch goes next, and the wait after that.
data Story { warmth: Share?, lean: u8, bend: i8, torch_x: i8?, steps: u8 }

test "however a tower is built and melted, all of it ends up resting on something" (
  stories: [Story; 5],
) {
  set_time_limit(5m)
  var icing = Icing(), slump = Slump(), center = vec2(-30.0, 0.0)
  for story in stories {
    drift = vec2(3.0 - F64(story.lean) / 100.0, F64(story.bend) / 100.0)
    add_coils(edit icing, [story.warmth else 0.0; 4], center, drift)
    center += drift * 4.0
    if story.torch_x is some(x) { warm(edit icing, vec2(F64(x) / 4.0 - 30.0, 0.0), 1.0) }
    slump_for(edit slump, edit icing, story.steps / 16)
  }

  slump_for(edit slump, edit icing, 13 * 30)
  expect floating_count(icing.heap.dabs) == 0
}

test "warm icing doesn't creep off the cake" {
  settled = cooled(coils([1.0; 8], center: vec2(81.0, 0.0)))
  expect settled.heap.dabs.all(dab => dab.spot.length() + dab.radius < cake_radius + 1e-9)
}

// How many dabs are further above all that's under them than they could have landed. The margin is
// for the last of a dab's sinking.
fn floating_count(dabs: [Dab]) -> Int {
  var count = 0
  for i, dab in dabs {
    gap = dab.top - dab.thickness - dab.radius - 0.1
    is_held_up = gap <= 0.0 or dabs[..i].any(other => dab.overlap(other) > 0.0 and other.top >= gap)
    if not is_held_up { count += 1 }
  }

  count
}
