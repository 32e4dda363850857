// What has to be true of the dab that a bead makes as it lands. Only claims use these.
import ./dab { Dab, Place }
import ./thread { Bead }

// It has the bead's icing and its width, and lies where the bead was.
pub spec fn is_made_from(dab: Dab, bead: Bead, radius: F64) -> Bool {
  dab.units == bead.units
    and identical(dab.paste, bead.paste)
    and dab.spot.x == bead.position.x
    and dab.spot.y == bead.position.y
    and dab.radius == radius
    and dab.thickness == radius * 1.7
}

// It's out of the cake, and adds its share of height to all that it overlaps.
pub spec fn is_on_top(dab: Dab, below: [Dab]) -> Bool {
  dab.top >= dab.thickness and every other in below {
    if dab.overlap(other) > 0.0 { dab.top >= dab.top_on(other) >= other.top }
  }
}

// It's within its own radius of resting on the cake, or on a dab that it overlaps.
pub spec fn is_held_up(dab: Dab, below: [Dab]) -> Bool {
  dab.top <= dab.thickness + dab.radius or any other in below {
    dab.overlap(other) > 0.0 and dab.top <= dab.top_on(other) + dab.radius
  }
}

// It carries on its root's rope. After a break it starts a new one, so that no older icing can
// count as its own tail.
pub spec fn is_in_its_rope(dab: Dab, bead: Bead, below: [Dab]) -> Bool {
  :rooted(root) = bead.link
    else return dab.place.previous is none
      and every other in below { other.place.rope != dab.place.rope }

  last = below.get(root.dab) else return false
  along = last.place.along + (bead.position - root.position).length()
  identical(dab.place, Place { rope: last.place.rope, along, previous: root.dab })
}
