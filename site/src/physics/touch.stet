// Finds the icing that someone is pointing at.
import ../rules/dab { Dab }
import ../rules/heap { Heap }
import ../rules/space { Vec2, Vec3, above, turned }

// A finger is wide, so it touches a dab that it misses by this much.
const finger_radius = 5.0

// A line of sight through `spot` on the cake's top. `toward` points along it to the viewer.
pub data Sight { spot: Vec2, toward: Vec3 }

pub fn Sight.turned_by(self, angle: F64) -> Sight {
  Sight { spot: turned(@spot, angle), toward: above(turned(@toward.xy(), angle), @toward.z) }
}

pub fn Sight.first_dab(self, heap: Heap) -> Dab? {
  in_line = heap.dabs.filter(dab => {
    (dab.center() - above(@spot, 0.0)).cross(@toward).length() < dab.radius + finger_radius
  })

  in_line.max_by(dab => dab.center().dot(@toward))
}
