// Names the pattern that the rope has fallen in, by looking at it. Nothing here affects the rope.
import ../rules/dab { Dab }
import ../rules/heap { Heap }
import ../rules/space { Vec2 }

pub type Pattern = line | waves | loops | coils | rose | tower

// It looks at this much of the newest rope, and says nothing about one that's too short.
const longest_sample = 220.0
const shortest_sample = 90.0

// A rope crumples as it first touches down, whatever it goes on to do.
const crumpled_start = 25.0

// A rope that takes longer than this to meet itself has gone round the cake, and isn't a loop.
const longest_loop = 75.0

pub fn newest_in(heap: Heap) -> Pattern? {
  dabs = sample(heap)
  (oldest, newest) = (try dabs.first(), try dabs.last())
  length = newest.place.along - oldest.place.along
  if length < shortest_sample { return none }
  if is_stacked(dabs) {
    return if newest.paste.warmth > 0.68 { :rose } else { :tower }
  }

  if has_loop(dabs) {
    return if travel(dabs) < length * 0.4 { :coils } else { :loops }
  }

  if wiggle(dabs) > 0.8 { :waves } else { :line }
}

fn sample(heap: Heap) -> List<Dab> {
  newest = heap.dabs.last() else return []
  start = max(newest.place.along - longest_sample, crumpled_start)
  var dabs: List<Dab> = [newest]
  while dabs[dabs.size - 1].place.previous is some(index) {
    if heap.dabs[index].place.along < start { break }
    dabs.push(heap.dabs[index])
  }

  dabs.reversed()
}

// Whether the later half of a rope lies over the earlier half.
fn is_stacked(dabs: [Dab]) -> Bool {
  half = dabs.size / 2
  middle = center(dabs[half..])
  (center(dabs[..half]) - middle).length() < 6.0
    and dabs.all(dab => (dab.spot - middle).length() < 24.0)
}

// How far a rope gets across the cake, leaving out its detours.
fn travel(dabs: [Dab]) -> F64 {
  third = dabs.size / 3
  middle = center(dabs[third..2 * third])
  1.5 * ((middle - center(dabs[..third])).length() + (center(dabs[2 * third..]) - middle).length())
}

fn center(dabs: [Dab]) -> Vec2 {
  space.vec2(dabs.sum(dab => dab.spot.x), dabs.sum(dab => dab.spot.y)) / F64(dabs.size)
}

fn has_loop(dabs: [Dab]) -> Bool {
  for i in 1..dabs.size {
    for j in i + 2..dabs.size {
      if dabs[j].place.along - dabs[i].place.along > longest_loop { break }
      (a, b, c, d) = (dabs[i - 1].spot, dabs[i].spot, dabs[j - 1].spot, dabs[j].spot)
      if separates(a, b, c, d) and separates(c, d, a, b) { return true }
    }
  }

  false
}

// Whether the line through `a` and `b` passes between `c` and `d`.
fn separates(a: Vec2, b: Vec2, c: Vec2, d: Vec2) -> Bool {
  (b - a).cross(c - a) * (b - a).cross(d - a) < 0.0
}

// How far a rope turns against its usual direction, in radians. Following the cake round adds none.
fn wiggle(dabs: [Dab]) -> F64 {
  var left = 0.0, right = 0.0
  for i in 2..dabs.size {
    (before, after) = (dabs[i - 1].spot - dabs[i - 2].spot, dabs[i].spot - dabs[i - 1].spot)
    turn = before.cross(after).atan2(before.dot(after))
    if turn > 0.0 { left += turn } else { right -= turn }
  }

  min(left, right)
}
