// Turns the dabs and beads into pieces of rope, placed as the camera sees them.
import shading { Rgb }
import ./raster { Capsule }
import ../physics/flow { beads_in_nozzle }
import ../physics/sway { Sway }
import ../rules/dab { Dab }
import ../rules/icing { Icing }
import ../rules/paste { Paste }
import ../rules/space { Vec2, Vec3, above, vec2, vec3, within }
import ../rules/thread { Thread }

// A thread takes at least this much of its fall to bend from the nozzle to a leaning tower.
const shortest_bend = 6.0

// A point on a rope's center line. `side` points across the rope, to one of its ridges.
// `tangent` points along it, and is zero at an end.
pub data Knot {
  position: Vec3,
  radius: F64,
  side: Vec3 = vec3(1.0, 0.0, 0.0),
  tangent: Vec3 = Vec3.zero(),
}

// `ridges` and `gloss` go from 0 to 1.
pub data Piece { from: Knot, to: Knot, color: Rgb, ridges: F64, gloss: F64 }

// Gives the laid rope and then the falling thread, on a cake that has turned by `angle`.
pub fn pieces_of(icing: Icing, sway: Sway, angle: F64) -> List<Piece> {
  turn = vec2(angle.cos(), angle.sin())
  var laid = laid_knots(icing.heap.dabs)
  var falling = falling_knots(icing.thread, laid)
  lean(edit laid, edit falling, sway)
  for edit knot in laid { knot.turn(turn) }
  for edit knot in falling { knot.turn(turn) }
  line_up_ridges(edit falling)

  var pieces = List<Piece>()
  for i, dab in icing.heap.dabs {
    pieces.push(Piece.of(laid[dab.place.previous else i], laid[i], dab.paste, dab.sag).drawn_out())
  }

  // The last bead is still hidden in the nozzle.
  for i in 0..falling.size - 1 {
    bead = icing.thread.beads[i]
    from = match bead.link {
      :loose => falling[i]
      :joined => falling[i - 1]
      :rooted(root) => laid[root.dab]
    }

    pieces.push(Piece.of(from, falling[i], bead.paste, 0.0))
  }

  pieces
}

// As icing slumps, its ridges melt away and it takes a shine.
fn Piece.of(from: Knot, to: Knot, paste: Paste, sag: F64) -> Piece {
  ridges = if paste.tip is :star { 1.0 - sag * sag } else { 0.0 }
  Piece { from, to, color: paste.color, ridges, gloss: max(sag, paste.warmth) }
}

// Where a rope drops off the side of a pile, one dab has a long way to reach, and is thinner for
// it.
fn Piece.drawn_out(take self) -> Piece {
  thinning = min(6.0 / (@to.position - @from.position).length(), 1.0).sqrt()
  @from.radius *= thinning
  @to.radius *= thinning
  self
}

pub fn Piece.capsule(self, scale: F64, project: fn(Vec3) -> Vec3) -> Capsule {
  Capsule {
    from: project(@from.position),
    to: project(@to.position),
    from_radius: @from.radius * scale,
    to_radius: @to.radius * scale,
  }
}

fn Knot.turn(edit self, turn: Vec2) {
  @position = above(@position.xy().rotate(turn), @position.z)
  @side = above(@side.xy().rotate(turn), @side.z)
  @tangent = above(@tangent.xy().rotate(turn), @tangent.z)
}

fn laid_knots(dabs: [Dab]) -> List<Knot> {
  var knots = dabs.map(dab => Knot { position: dab.center(), radius: dab.radius })
  for i, dab in reverse dabs {
    previous = dab.place.previous else continue
    before = dabs[previous]
    step = dab.spot - before.spot

    // A rope lifts a little on its way up to a crossing, where otherwise it would have a kink.
    ramp = min(knots[i].position.z - step.length() * 0.5, before.top)
    knots[previous].position.z = max(knots[previous].position.z, ramp)
  }

  for i, dab in dabs {
    middle = dab.place.previous else continue
    first = dabs[middle].place.previous else middle
    tangent = (knots[i].position - knots[first].position).normalize_or_zero()
    side = above(tangent.xy().perpendicular().normalize_or_zero(), 0.0)
    knots[i].side = side
    knots[middle].side = side
    if first != middle { knots[middle].tangent = tangent }
  }

  knots
}

// A root's dab may have settled away from where its bead touched. The next beads bend to meet it.
fn falling_knots(thread: Thread, laid: [Knot]) -> List<Knot> {
  var knots = List<Knot>(), shift = Vec3.zero()
  for i, bead in thread.beads {
    shift = match bead.link {
      :loose => Vec3.zero()
      :joined => shift * 0.85
      :rooted(root) => (laid[root.dab].position - root.position) * 0.9
    }

    knots.push(Knot { position: bead.position + shift, radius: thread.radius(i) })
  }

  knots
}

// Icing lands on the upright heap, so any that's low enough to land leans just as the heap does.
// Above that the thread leans less and less, and not at all in the nozzle.
fn lean(edit laid: [Knot], edit falling: [Knot], sway: Sway) {
  var landing_height = 0.0
  for edit knot in laid {
    moved = sway.moved(knot.position)
    if moved == knot.position { continue }
    landing_height = max(landing_height, knot.position.z + 2.0 * knot.radius)
    knot.position = moved
  }

  nozzle_height = falling.get(falling.size - beads_in_nozzle)?.position.z else return
  bend = max(nozzle_height - landing_height, shortest_bend)
  for edit knot in falling {
    share = within((nozzle_height - knot.position.z) / bend, 1.0)
    knot.position += (sway.moved(knot.position) - knot.position) * share
  }
}

// Carries the ridges down from the nozzle without twisting them.
fn line_up_ridges(edit knots: [Knot]) {
  for i in reverse 1..knots.size {
    along = (knots[i].position - knots[i - 1].position).normalize_or_zero()
    side = knots[i].side
    knots[i - 1].side = (side - along * side.dot(along)).normalize() else side
  }
}
