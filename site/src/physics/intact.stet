// What the physics and the painter take for granted about icing, beyond the claims on its types.
// It's true of any that they've made, so only icing that's read back has to be checked.
import ../rules/dab { Dab }
import ../rules/icing { Icing, thickness_per_radius }
import ../rules/paste { Paste }
import ../rules/space { Vec3 }
import ../rules/thread { Bead }

// These are far more than any cake needs, and keep out NaN and overflow. Nothing is further from
// the middle than the first, and no other figure is larger than the second.
pub const furthest = 1000.0
pub const largest = 1e9

pub fn is_intact(icing: Icing) -> Bool {
  (dabs, beads) = (icing.heap.dabs, icing.thread.beads)
  for i, dab in dabs {
    if not is_intact_dab(dab, i) { return false }
  }

  // A thread that's too thin would break as soon as it was back.
  for i, bead in beads {
    if not is_intact_bead(bead, dabs.size) or icing.thread.is_too_thin(i) { return false }
  }

  true
}

fn is_intact_dab(dab: Dab, index: Int) -> Bool {
  if dab.place.previous is some(previous) and not (0 <= previous < index) { return false }
  is_intact_paste(dab.paste)
    and dab.units > 0
    and dab.is_within_rim()
    and dab.top <= furthest
    and dab.radius >= 0.001
    and dab.thickness <= dab.radius * thickness_per_radius
    and dab.place.rope >= 0
    and 0.0 <= dab.place.along <= largest
}

fn is_intact_bead(bead: Bead, dab_count: Int) -> Bool {
  if bead.link is :rooted(root) {
    is_on_cake = 0 <= root.dab < dab_count and is_near(root.position) and is_near(root.behind)
    if not is_on_cake { return false }
  }

  is_intact_paste(bead.paste)
    and bead.units > 0
    and is_near(bead.position)
    and bead.velocity.length() <= largest
}

// The margin is for rounding, as one color shades into another.
pub fn is_intact_paste(paste: Paste) -> Bool {
  [paste.color.r, paste.color.g, paste.color.b].all(level => -0.01 <= level <= 1.01)
}

pub fn is_near(point: Vec3) -> Bool { point.length() <= furthest }
