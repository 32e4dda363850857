// The icing that's in the air, and the rule that it breaks only where it's been stretched too thin.
import math { pi }
import ./paste { Paste, Units }
import ./space { Vec3, mix }

// The thinnest cross sections that hold, in square millimeters. Chilled icing is short and snaps
// early, while warm icing draws out into a string.
const chilled_strength = 3.0
const warm_strength = 1.5

// However hard it's pressed together, the thread bulges no further than this.
pub const widest_radius = 3.2

// Where the thread meets the cake: the last dab that it laid, and the last two points that landed.
pub data Root { dab: Int, position: Vec3, behind: Vec3 }

// What a bead's lower end holds on to. `joined` is the bead before it in the list.
pub type Link = loose | joined | rooted(Root)

// A short piece of the thread, which reaches from what it's linked to as far as `position`.
pub data Bead {
  units: Units,
  paste: Paste = Paste {},
  link: Link,
  position: Vec3,
  velocity: Vec3 = Vec3.zero(),
}

pub data Motion { position: Vec3, velocity: Vec3 }

pub fn Bead.is_loose(self) -> Bool { @link is :loose }

pub fn Bead.strength(self) -> F64 { mix(chilled_strength, warm_strength, @paste.warmth) }

// The beads are in the order in which they left the bag, so the lowest comes first.
pub type Thread { pub readonly beads: List<Bead> = [] }

pub fn Thread.new() -> Thread { Thread {} }

pub spec fn Thread.units(self) -> Int { @beads.sum(bead => bead.units) }

// For each bead, whether the thread is broken just below it.
pub spec fn Thread.breaks(self) -> [Bool] { @beads.map(bead => bead.is_loose()) }

// Returns none for a loose end, which is just a drop.
pub fn Thread.lower_end(self, index: Int) -> Vec3? {
  match @beads[index].link {
    :loose => none
    :joined => @beads.get(index - 1)?.position
    :rooted(root) => root.position
  }
}

// A bead's volume is fixed, so its cross section is its units divided by its length.
pub fn Thread.is_too_thin(self, index: Int) -> Bool {
  bead = @beads[index]
  lower_end = @lower_end(index) else return false
  F64(bead.units) < bead.strength() * (bead.position - lower_end).length()
}

// A loose end is as long as it's wide.
pub fn Thread.length(self, index: Int) -> F64 {
  bead = @beads[index]
  lower_end = @lower_end(index) else return (F64(bead.units) * 4.0 / pi).cbrt()
  (bead.position - lower_end).length()
}

pub fn Thread.radius(self, index: Int) -> F64 {
  cross_section = F64(@beads[index].units) / max(@length(index), 0.01)
  min((cross_section / pi).sqrt(), widest_radius)
}

// Breaks the thread wherever it's too thin. Nothing else in this file makes a loose end.
pub fn Thread.snap(edit self) {
  claim @beads.size == old @beads.size
  claim every i, bead in old @beads {
    identical(
      @beads[i],
      if (old self).is_too_thin(i) { Bead { ..bead, link: :loose } } else { bead },
    )
  }

  claim @units() == old @units()

  are_too_thin = List.filled_by(@beads.size, i => @is_too_thin(i))
  for i, is_too_thin in are_too_thin {
    if is_too_thin { @beads[i].link = :loose }
  }
}

// Adds a bead at the bag's end of the thread.
pub fn Thread.extend(edit self, units: Units, paste: Paste, position: Vec3) {
  claim @units() == old @units() + units
  claim @breaks() == old @breaks() + [old @beads.is_empty()]

  link: Link = if @beads.is_empty() { :loose } else { :joined }
  @beads.push(Bead { units, paste, link, position })
}

pub fn Thread.move(edit self, index: Int, motion: Motion) {
  claim @units() == old @units() and @breaks() == old @breaks()

  @beads[index].position = motion.position
  @beads[index].velocity = motion.velocity
}

// Cuts a bead into two that are joined, so that a stretched thread can still bend smoothly. It
// leaves one with an odd count of units whole, since one of its halves would be thinner.
pub fn Thread.halve(edit self, index: Int) {
  spec before = old @breaks()
  claim @units() == old @units()
  claim @breaks() == before or @breaks() == before[..index + 1] + [false] + before[index + 1..]

  lower_end = @lower_end(index) else return
  bead = copy @beads[index]
  if bead.units % 2 != 0 { return }
  units = bead.units / 2
  @beads[index] = Bead { ..bead, units, link: :joined }
  @beads.insert(index, Bead { ..bead, units, position: lower_end.mix(bead.position, 0.5) })
}

// Takes out a bead that has landed, and roots the one that hung on to it. It has to be the lowest
// of its piece, since taking one from the middle would cut the thread.
pub fn Thread.remove_landed(edit self, index: Int, root: Root) {
  require @beads[index].link is not :joined

  spec before = old @breaks()
  claim @units() == old @units() - old @beads[index].units
  claim @breaks() == before[..index] + before[index + 1..]

  _ = @beads.remove(index)
  if index < @beads.size and @beads[index].link is :joined { @beads[index].link = :rooted(root) }
}
