// The icing that's in the air, and the rule that it breaks only where it's been stretched too thin.
import bytes { Bytes }
import math { pi }
import ./paste { Paste, Units }
import ./space { Vec3, mix }

// The thinnest cross sections that hold, in square millimeters. Chilled icing is short and snaps
// early, while warm icing draws out into a string.
const chilled_strength = 3.0
const warm_strength = 1.5

// However hard it's pressed together, the thread bulges no further than this.
pub const widest_radius = 3.2

// Where the thread meets the cake: the last dab that it laid, and the last two points that landed.
pub data Root { dab: Int, position: Vec3, behind: Vec3 }

// What a bead's lower end holds on to. `joined` is the bead before it in the list.
pub type Link = loose | joined | rooted(Root)

// A short piece of the thread, which reaches from what it's linked to as far as `position`.
pub data Bead {
  units: Units,
  paste: Paste = Paste {},
  link: Link,
  position: Vec3,
  velocity: Vec3 = Vec3.zero(),
  // It's at the tip of a rope that's been ended. It gives more easily, but is as strong.
  is_slack: Bool = false,
}

pub data Motion { position: Vec3, velocity: Vec3 }

pub fn Bead.is_loose(self) -> Bool { @link is :loose }

pub fn Bead.strength(self) -> F64 {
  claim (result - (3.0 - 1.5 * @paste.warmth)).abs() <= 1e-12

  mix(chilled_strength, warm_strength, @paste.warmth)
}

// A bead's volume is fixed, so its cross section is its units divided by its length.
fn Bead.is_too_thin(self, lower_end: Vec3) -> Bool {
  F64(@units) < @strength() * (@position - lower_end).length()
}

// The beads are in the order in which they left the bag, so the lowest comes first.
pub type Thread { pub readonly beads: List<Bead> = [] }
  // Otherwise the thread could have a loose end that wasn't counted as a break.
  claim @beads.is_empty() or @beads[0].link is not :joined

pub Thread is Bytes

pub fn Thread.new() -> Thread { Thread {} }

pub spec fn Thread.units(self) -> Int { @beads.sum(bead => bead.units) }

// For each bead, whether the thread is broken just below it.
pub spec fn Thread.breaks(self) -> [Bool] { @beads.map(bead => bead.is_loose()) }

pub spec fn Thread.loose_ends(self) -> Int { @beads.count(bead => bead.is_loose()) }

// Returns none for a loose end, which is just a drop.
pub fn Thread.lower_end(self, index: Int) -> Vec3? {
  spec link = @beads[index].link
  claim (result is none) == (link is :loose)
  claim if link is :joined { identical(result, some(@beads[index - 1].position)) }
  claim if link is :rooted(root) { identical(result, some(root.position)) }

  match @beads[index].link {
    :loose => none
    :joined => @beads.get(index - 1)?.position
    :rooted(root) => root.position
  }
}

pub fn Thread.is_too_thin(self, index: Int) -> Bool {
  claim if @beads[index].is_loose() { not result }

  lower_end = @lower_end(index) else return false
  @beads[index].is_too_thin(lower_end)
}

pub spec fn Thread.is_sound(self) -> Bool {
  every i in 0..@beads.size { not @is_too_thin(i) }
}

// Says what "too thin" means in square millimeters. The margin is for rounding.
pub proof fn too_thin_in_figures(thread: Thread, index: Int, from: Vec3) {
  require 0 <= index < thread.beads.size, identical(thread.lower_end(index), some(from))

  spec bead = thread.beads[index]
  spec length = (bead.position - from).length()
  spec strength = 3.0 - 1.5 * bead.paste.warmth
  claim if 0.001 <= length <= 1e9 {
    cross_section = F64(bead.units) / length
    if thread.is_too_thin(index) {
      cross_section < strength + 1e-9
    } else {
      cross_section > strength - 1e-9
    }
  }

  claim if 0.0 <= length < 0.001 and bead.units > 0 { not thread.is_too_thin(index) }
}

pub fn Thread.length(self, index: Int) -> F64 { @length_at(index, @beads[index].position) }

// How long a bead would be if it reached to `position`. A loose end is as long as it's wide.
pub fn Thread.length_at(self, index: Int, position: Vec3) -> F64 {
  lower_end = @lower_end(index) else return (F64(@beads[index].units) * 4.0 / pi).cbrt()
  (position - lower_end).length()
}

pub fn Thread.radius(self, index: Int) -> F64 {
  // Unless it bulges as far as it can, a bead is just thick enough to hold its units.
  claim if @beads[index].units > 0 and 0.01 <= @length(index) <= 1e4 {
    volume = pi * result * result * @length(index)
    0.001 <= result <= 3.2 and (result == 3.2 or (volume - F64(@beads[index].units)).abs() <= 1e-6)
  }

  @radius_at(index, @beads[index].position)
}

pub fn Thread.radius_at(self, index: Int, position: Vec3) -> F64 {
  cross_section = F64(@beads[index].units) / max(@length_at(index, position), 0.01)
  min((cross_section / pi).sqrt(), widest_radius)
}

pub spec fn Thread.too_thin_count(self) -> Int {
  range_list(0, @beads.size).count(i => @is_too_thin(i))
}

// Each bead that was too thin has come loose, and nothing else has changed.
pub spec fn Thread.is_snapped_from(self, earlier: Thread) -> Bool {
  @beads.size == earlier.beads.size and every i, bead in earlier.beads {
    identical(@beads[i], if earlier.is_too_thin(i) { Bead { ..bead, link: :loose } } else { bead })
  }
}

// Breaks the thread wherever it's too thin. Nothing else in this file makes a loose end.
pub fn Thread.snap(edit self) {
  claim @is_snapped_from(old self)
  claim @loose_ends() == old @loose_ends() + old @too_thin_count()
  claim @units() == old @units()
  claim @is_sound()

  are_too_thin = List.filled_by(@beads.size, i => @is_too_thin(i))
  for i, is_too_thin in are_too_thin {
    if is_too_thin { @beads[i].link = :loose }
  }
}

// Adds a bead at the bag's end of the thread.
pub fn Thread.extend(edit self, units: Units, paste: Paste, position: Vec3) {
  claim @units() == old @units() + units
  claim @breaks() == old @breaks() + [old @beads.is_empty()]
  claim identical(
    @beads,
    old @beads + [
      Bead { units, paste, position, link: if old @beads.is_empty() { :loose } else { :joined } },
    ],
  )

  link: Link = if @beads.is_empty() { :loose } else { :joined }
  @beads.push(Bead { units, paste, link, position })
}

// One bead has a new motion, and nothing else has changed, not even its warmth.
pub spec fn Thread.is_moved_from(self, earlier: Thread, index: Int, motion: Motion) -> Bool {
  @beads.size == earlier.beads.size and every i, bead in earlier.beads {
    moved = Bead { ..bead, position: motion.position, velocity: motion.velocity }
    identical(@beads[i], if i == index { moved } else { bead })
  }
}

pub fn Thread.move(edit self, index: Int, motion: Motion) {
  claim @units() == old @units() and @breaks() == old @breaks()
  claim @is_moved_from(old self, index, motion)

  @beads[index].position = motion.position
  @beads[index].velocity = motion.velocity
}

// One bead has gone slack, and nothing else has changed.
pub spec fn Thread.is_slackened_from(self, earlier: Thread, index: Int) -> Bool {
  @beads.size == earlier.beads.size and every i, bead in earlier.beads {
    identical(@beads[i], if i == index { Bead { ..bead, is_slack: true } } else { bead })
  }
}

pub fn Thread.slacken(edit self, index: Int) {
  claim @units() == old @units() and @breaks() == old @breaks()
  claim @is_slackened_from(old self, index)

  @beads[index].is_slack = true
}

// One bead has become two that meet at its middle, each with half of its units and the same paste.
pub spec fn Thread.is_halved_from(self, earlier: Thread, index: Int) -> Bool {
  whole = earlier.beads.get(index) else return false
  lower_end = earlier.lower_end(index) else return false
  half = Bead { ..whole, units: whole.units / 2 }
  halves = [
    Bead { ..half, position: lower_end.mix(whole.position, 0.5) },
    Bead { ..half, link: :joined },
  ]
  whole.units % 2 == 0
    and identical(@beads, earlier.beads[..index] + halves + earlier.beads[index + 1..])
}

// Cuts a bead into two that are joined, so that a stretched thread can still bend smoothly. It
// leaves one with an odd count of units whole, since one of its halves would be thinner. Nor does
// it cut one that only just holds, if rounding would make a half too thin.
pub fn Thread.halve(edit self, index: Int) {
  spec before = old @breaks()
  claim @units() == old @units()
  claim @breaks() == before or @breaks() == before[..index + 1] + [false] + before[index + 1..]
  claim identical(self, old self) or @is_halved_from(old self, index)
  claim if old @is_sound() { @is_sound() }

  lower_end = @lower_end(index) else return
  bead = copy @beads[index]
  if bead.units % 2 != 0 { return }
  units = bead.units / 2
  lower = Bead { ..bead, units, position: lower_end.mix(bead.position, 0.5) }
  upper = Bead { ..bead, units, link: :joined }
  if lower.is_too_thin(lower_end) or upper.is_too_thin(lower.position) { return }
  @beads[index] = upper
  @beads.insert(index, lower)
}

// One bead has gone, and each of the others reaches between the same two points as it did.
pub spec fn Thread.is_rest_of(self, earlier: Thread, index: Int) -> Bool {
  @beads.size == earlier.beads.size - 1 and every i, bead in @beads {
    was = if i < index { i } else { i + 1 }
    identical(bead, Bead { ..earlier.beads[was], link: bead.link })
      and identical(@lower_end(i), earlier.lower_end(was))
  }
}

// Takes out a bead that has landed, and roots the one that hung on to it. It has to be the lowest
// of its piece, since taking one from the middle would cut the thread.
pub fn Thread.remove_landed(edit self, index: Int, root: Root) {
  require @beads[index].link is not :joined

  spec before = old @breaks()
  claim @units() == old @units() - old @beads[index].units
  claim @breaks() == before[..index] + before[index + 1..]
  claim if identical(root.position, old @beads[index].position) { @is_rest_of(old self, index) }

  _ = @beads.remove(index)
  if index < @beads.size and @beads[index].link is :joined { @beads[index].link = :rooted(root) }
}
