// What the tests measure on a cake. These look at the beads and the dabs for themselves, so that
// they share no mistake with the code that they check.
import ./turntable { Turntable }
import ../rules/dab { Dab }
import ../rules/space { Vec2 }

pub fn is_alike(a: Turntable, b: Turntable) -> Bool {
  a.piping.icing.in_bag == b.piping.icing.in_bag
    and a.piping.icing.thread == b.piping.icing.thread
    and a.piping.icing.heap.dabs == b.piping.icing.heap.dabs
    and a.angle == b.angle
    and a.nozzle.position == b.nozzle.position
    and a.nozzle.paste == b.nozzle.paste
}

// Whether the nozzle has only its last drop. This doesn't ask the piping.
pub fn is_free(table: Turntable) -> Bool {
  var units = 0
  for _, bead in reverse table.piping.icing.thread.beads {
    units += bead.units
    if bead.link is not :joined { return bead.is_loose() and units <= 72 }
  }

  true
}

// How many dabs are lower than one that they're over, and that landed before them. This doesn't ask
// the heap what overlaps.
pub fn buried_count(dabs: [Dab]) -> Int {
  var count = 0
  for i, dab in dabs {
    is_buried = dabs[..i].any(other => {
      dab.top < other.top
        and (dab.spot - other.spot).length() < (dab.radius + other.radius) * 0.84
        and (dab.place.rope != other.place.rope or dab.place.along - other.place.along >= 10.0)
    })

    if is_buried { count += 1 }
  }

  count
}

// The first dab of each rope, leaving out any crumb that came off a rope's point as it landed.
pub fn long_ropes(dabs: [Dab]) -> List<Int> {
  List.filled_by(dabs.size, i => i).filter(rope => dabs.count(dab => dab.place.rope == rope) > 10)
}

pub fn has_icing_between(dabs: [Dab], left: F64, right: F64) -> Bool {
  dabs.any(dab => {
    joined = dab.place.previous.map(index => dabs[index].spot.x) else dab.spot.x
    min(dab.spot.x, joined) - dab.radius < right and max(dab.spot.x, joined) + dab.radius > left
  })
}

pub fn distance_from_stroke(spot: Vec2, from: Vec2, to: Vec2) -> F64 {
  along = (to - from).normalize_or_zero()
  (spot - from - along * (spot - from).dot(along).clamp(0.0, (to - from).length())).length()
}
