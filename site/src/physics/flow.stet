// How a thick thread moves through the air. It has weight, and it resists being stretched or bent
// in proportion to how fast that happens. Every coil and wave comes from those three things.
//
// This follows "Discrete Viscous Threads" (Bergou and others, 2010), without the twist.
import math { pi }
import ./banded { Equations }
import ../rules/space { Vec3, vec3 }
import ../rules/thread { Bead, Thread }

// Gravity is weaker and the air is thicker than in a kitchen, so that the eye can follow a drop.
const gravity = 4000.0
const air_drag = 8.0

// Viscosities are in square millimeters a second.
const chilled_viscosity = 30_000.0
const warm_viscosity = 16_000.0

// A rope's slack tip keeps this share of its viscosity. At its full stiffness it would topple like
// a pole, or stick out from the pile for a minute.
const slack_share = 0.1

// Icing resists stretching this many times more than a syrup that bends as easily.
const stringiness = 1.6

// Icing stiffens once it's pressed wider than the nozzle, so a short thread buckles and doesn't
// bulge.
const packed_area = 21.5

// The last beads of the thread are in the nozzle. It takes two to fix a direction.
pub const beads_in_nozzle = 2

// Against a weight this large, no other force counts.
const held_weight = 1e15
const shortest_link = 0.4

// A bead, or one of the points on the cake that hold a piece of thread.
data Node {
  position: Vec3,
  velocity: Vec3 = Vec3.zero(),
  is_bead: Bool = false,
  // This is none for a node that's held, by the cake or by the nozzle.
  mass: F64? = none,
  rod: Rod? = none,
}

// The icing between a node and the one before it.
data Rod { direction: Vec3, length: F64, area: F64, viscosity: F64 }

// Returns each bead's velocity for the next `seconds`. The icing is too stiff to be pushed along by
// the forces that it has now, so this solves for the velocities at which they all balance.
// The last `held` beads keep the velocities that they have.
pub fn velocities(thread: Thread, seconds: F64, held: Int = beads_in_nozzle) -> List<Vec3> {
  nodes = nodes_of(thread, held)
  var equations = Equations(nodes.size * 3)
  for i, node in nodes {
    add_inertia(edit equations, i, node, seconds)
    rod = node.rod else continue
    add_stretching(edit equations, i - 1, rod)
    if nodes[i - 1].rod is some(lower) { add_bending(edit equations, i - 2, lower, rod) }
  }

  solved = equations.solve()
  var found = List<Vec3>()
  for i, node in nodes {
    if node.is_bead {
      found.push(vec3(solved[3 * i], solved[3 * i + 1], solved[3 * i + 2]))
    }
  }

  found
}

fn nodes_of(thread: Thread, held: Int) -> List<Node> {
  var nodes = List<Node>()
  for i, bead in thread.beads {
    radius = thread.radius(i)
    if bead.link is :rooted(root) {
      nodes.push(Node { position: root.behind })
      rod = rod_between(root.behind, root.position, radius, bead)
      nodes.push(Node { position: root.position, rod })
    }

    lower_end = thread.lower_end(i) else bead.position
    nodes.push(Node {
      position: bead.position,
      velocity: bead.velocity,
      is_bead: true,
      mass: if i < thread.beads.size - held { F64(bead.units) } else { none },
      rod: rod_between(lower_end, bead.position, radius, bead),
    })
  }

  nodes
}

fn rod_between(from: Vec3, to: Vec3, radius: F64, bead: Bead) -> Rod? {
  length = (to - from).length()
  if length < 1e-6 { return none }
  viscosity = space.mix(chilled_viscosity, warm_viscosity, bead.paste.warmth)
  Rod {
    direction: (to - from) / length,
    length: max(length, shortest_link),
    area: pi * radius * radius,
    viscosity: if bead.is_slack { viscosity * slack_share } else { viscosity },
  }
}

// Left to itself, a node would keep its velocity, but for gravity and the air.
fn add_inertia(edit equations: Equations, index: Int, node: Node, seconds: F64) {
  slowing = 1.0 + air_drag * seconds
  (velocity, weight) = match node.mass {
    some(mass) =>
      ((node.velocity - vec3(0.0, 0.0, gravity * seconds)) / slowing, mass * slowing / seconds)
    none => (node.velocity, held_weight)
  }

  for axis in 0..3 {
    equations.pull(3 * index + axis, velocity.component(axis), weight)
  }
}

fn add_stretching(edit equations: Equations, first: Int, rod: Rod) {
  Vec3 { x, y, z } = rod.direction
  packing = 1.0 + max(rod.area - packed_area, 0.0) * 6.0
  weight = 3.0 * stringiness * packing * rod.viscosity * rod.area / rod.length
  equations.resist(3 * first, [-x, -y, -z, x, y, z], weight)
}

// Two rods that meet resist turning at different rates, about either axis across the thread.
fn add_bending(edit equations: Equations, first: Int, lower: Rod, upper: Rod) {
  tangent = (lower.direction + upper.direction).normalize() else upper.direction
  across = tangent.unit_perpendicular() else return
  second_moment = lower.area * upper.area / (4.0 * pi)
  weight = 3.0 * upper.viscosity * second_moment / ((lower.length + upper.length) / 2.0)
  for axis in [across, tangent.cross(across)] {
    a = axis.cross(lower.direction) / lower.length
    c = axis.cross(upper.direction) / upper.length
    b = -(a + c)
    equations.resist(3 * first, [a.x, a.y, a.z, b.x, b.y, b.z, c.x, c.y, c.z], weight)
  }
}
