// How a tower sways when it's poked. It's a spring, and always comes back to where it was laid, so
// the heap doesn't change. The picture leans it, and the foot of the thread leans with it.
import ../rules/dab { Dab }
import ../rules/heap { Heap }
import ../rules/space { Vec2, Vec3, above, limited, within }

// A tower leans as a whole out to the first radius, and icing past the second doesn't move.
const tower_radius = 16.0
const still_radius = 30.0

// This is a share of the tower's height.
const furthest_lean = 0.36

// As a layer tips, it drops or rises by at most this share of its own height. Otherwise the edge of
// a low, wide pile would go into the cake.
const furthest_dip = 0.25

// The lean and the velocity are those of the tower's top.
data Wobble {
  center: Vec2,
  height: F64,
  damping: F64,
  lean: Vec2 = Vec2.zero(),
  velocity: Vec2 = Vec2.zero(),
}

pub type Sway { wobbles: List<Wobble> = [] }

pub fn Sway.new() -> Sway { Sway {} }

// Adds to the velocity of the tower that a dab is part of.
pub fn Sway.poke(edit self, heap: Heap, touched: Dab, push: Vec2) {
  wobble = Wobble.around(heap, touched)
  match @wobbles.find_where(other => (other.center - wobble.center).length() < tower_radius) {
    some(i) => @wobbles[i] = Wobble {
      ..wobble,
      lean: @wobbles[i].lean,
      velocity: @wobbles[i].velocity + push,
    }
    none => @wobbles.push(Wobble { ..wobble, velocity: push })
  }
}

// Chilled icing rings on, and warm icing only oozes back.
fn Wobble.around(heap: Heap, touched: Dab) -> Wobble {
  var total = Vec2.zero(), count = 0.0, height = 1.0, softness = 0.0
  for dab in heap.dabs {
    if (dab.spot - touched.spot).length() > tower_radius { continue }
    total += dab.spot
    count += 1.0
    height = max(height, dab.top)
    softness += max(dab.paste.warmth, dab.sag * 0.5)
  }

  Wobble { center: total / count, height, damping: 0.07 + (softness / count).powi(2) }
}

pub fn Sway.step(edit self, seconds: F64) {
  for edit wobble in @wobbles {
    rate = 80.0 / wobble.height.sqrt()
    pull = wobble.lean * (rate * rate) + wobble.velocity * (2.0 * wobble.damping * rate)
    wobble.velocity =
      limited(wobble.velocity - pull * seconds, furthest_lean * wobble.height * rate)
    wobble.lean = limited(wobble.lean + wobble.velocity * seconds, furthest_lean * wobble.height)
  }

  @wobbles.retain(wobble => wobble.lean.length() > 0.01 or wobble.velocity.length() > 0.1)
}

// Where a point of the heap has swayed to.
pub fn Sway.moved(self, point: Vec3) -> Vec3 {
  var moved = point
  for wobble in @wobbles {
    distance = (point.xy() - wobble.center).length()
    share = within((still_radius - distance) / (still_radius - tower_radius), 1.0)
    up = within(moved.z / wobble.height, 1.0)
    lean = wobble.lean * (share * up * up)

    // As the tower bends, each layer tips toward the lean, and drops a little.
    slope = wobble.lean * (share * 2.0 * up / wobble.height)
    drop = slope.dot(point.xy() - wobble.center + lean / 3.0)
    room = furthest_dip * up * wobble.height
    moved += above(lean, -max(min(drop, room), -room))
  }

  moved
}
