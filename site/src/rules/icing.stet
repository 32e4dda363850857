// All of the icing, and the rule that none of it is made or lost. The physics works out where it
// should go, but can only change it through the methods here.
import bytes { Bytes }
import ./dab { Dab, Place }
import ./heap { Heap }
import ./landing
import ./paste { Paste, Units, batch }
import ./space { Vec3 }
import ./thread { Bead, Link, Motion, Root, Thread }

// A rope beds into what it lands on, so it adds a little less than its two radii to the height.
pub const thickness_per_radius = 1.7

pub data Tally { in_bag: Int, in_air: Int, laid_down: Int }

pub type Icing {
  pub readonly in_bag: Units = batch,
  pub readonly thread: Thread = Thread(),
  pub readonly heap: Heap = Heap(),
}
  claim @in_bag + @thread.units() + @heap.units() == batch
  claim every method { @flows_from(old self) }
  claim every method except [squeeze, snap] { @ropes() == old @ropes() }

// A reader refuses icing that breaks a claim on this type, or on the thread or the heap.
pub Icing is Bytes

pub fn Icing.new() -> Icing { Icing {} }

// Nothing has gone back into the bag, or come up off the cake.
pub spec fn Icing.flows_from(self, earlier: Icing) -> Bool {
  @in_bag <= earlier.in_bag and @heap.units() >= earlier.heap.units()
}

// How many separate lengths of icing have left the bag. Each break makes one more.
pub spec fn Icing.ropes(self) -> Int { @thread.loose_ends() + @heap.loose_ends() }

pub spec fn Icing.is_all_in_bag(self) -> Bool {
  @in_bag == batch and @thread.beads.is_empty() and @heap.dabs.is_empty()
}

pub spec fn Tally.is_true_of(self, icing: Icing) -> Bool {
  @in_bag == icing.in_bag and @in_air == icing.thread.units() and @laid_down == icing.heap.units()
}

pub fn Icing.tally(self) -> Tally {
  claim result.is_true_of(self)
  claim result.in_bag + result.in_air + result.laid_down == batch

  Tally {
    in_bag: @in_bag,
    in_air: @thread.beads.sum(bead => Int(bead.units)),
    laid_down: @heap.dabs.sum(dab => Int(dab.units)),
  }
}

// Pushes a bead out of the bag, or what's left if that's less.
pub fn Icing.squeeze(edit self, wanted: Units, paste: Paste, position: Vec3) {
  claim @in_bag == max(old @in_bag - wanted, 0)
  claim identical(@heap, old @heap)
  spec before = old @thread.beads
  claim if @in_bag == old @in_bag {
    identical(self, old self)
  } else {
    link: Link = if before.is_empty() { :loose } else { :joined }
    identical(
      @thread.beads,
      before + [Bead { units: old @in_bag - @in_bag, paste, link, position }],
    )
  }

  units = min(wanted, @in_bag)
  if units == 0 { return }
  @in_bag -= units
  @thread.extend(units, paste, position)
}

pub fn Icing.move(edit self, index: Int, motion: Motion) {
  claim @thread.is_moved_from(old @thread, index, motion)
  claim @in_bag == old @in_bag and identical(@heap, old @heap)

  @thread.move(index, motion)
}

pub fn Icing.slacken(edit self, index: Int) {
  claim @thread.is_slackened_from(old @thread, index)
  claim @in_bag == old @in_bag and identical(@heap, old @heap)

  @thread.slacken(index)
}

pub fn Icing.halve(edit self, index: Int) {
  claim identical(@thread, old @thread) or @thread.is_halved_from(old @thread, index)
  claim if old @thread.is_sound() { @thread.is_sound() }
  claim @in_bag == old @in_bag and identical(@heap, old @heap)

  @thread.halve(index)
}

pub fn Icing.snap(edit self) {
  claim @thread.is_snapped_from(old @thread) and @thread.is_sound()
  claim @ropes() == old @ropes() + old @thread.too_thin_count()
  claim @in_bag == old @in_bag and identical(@heap, old @heap)

  @thread.snap()
}

pub fn Icing.settle(edit self, index: Int, shape: Dab) {
  claim @is_settled_from(old self)
  claim every i, other in old @heap.dabs { i == index or identical(@heap.dabs[i], other) }

  @heap.settle(index, shape)
}

// At most, the dabs have slumped.
pub spec fn Icing.is_settled_from(self, earlier: Icing) -> Bool {
  @in_bag == earlier.in_bag
    and identical(@thread, earlier.thread)
    and @heap.dabs.size == earlier.heap.dabs.size
    and @ropes() == earlier.ropes()
    and every i, was in earlier.heap.dabs { @heap.dabs[i].is_slumped_from(was) }
}

// The dab that each bead would make if the whole thread landed now.
pub fn Icing.dabs_to_come(self) -> List<Dab> {
  claim result.size == @thread.beads.size

  var dabs = List<Dab>()
  for i, bead in @thread.beads {
    var dab = @dab_for(i)
    if bead.link is :joined and dabs.last() is some(below) {
      dab.place = Place { rope: below.place.rope, along: below.place.along + @thread.length(i) }
    }

    dabs.push(dab)
  }

  dabs
}

// The dab that the lowest bead of a piece would make, before it finds its height.
pub fn Icing.dab_for(self, index: Int) -> Dab {
  claim result.units == @thread.beads[index].units

  @dab_at(index, @thread.beads[index].position)
}

// The dab that it would make if it were moved to `position` first.
pub fn Icing.dab_at(self, index: Int, position: Vec3) -> Dab {
  bead = @thread.beads[index]
  radius = @thread.radius_at(index, position)
  Dab {
    units: bead.units,
    paste: bead.paste,
    spot: position.xy(),
    top: max(position.z + radius, 0.0),
    radius,
    thickness: radius * thickness_per_radius,
    place: @place_at(index, position),
  }
}

// A rooted bead carries on its root's rope. Any other starts a rope, named for its first dab.
fn Icing.place_at(self, index: Int, position: Vec3) -> Place {
  :rooted(root) = @thread.beads[index].link else return Place { rope: @heap.dabs.size }
  before = @heap.dabs[root.dab].place
  along = before.along + @thread.length_at(index, position)
  Place { rope: before.rope, along, previous: root.dab }
}

// Lays down the lowest bead of a piece of thread.
pub fn Icing.land(edit self, index: Int) {
  spec bead = old @thread.beads[index]
  spec below = old @heap.dabs
  claim @in_bag == old @in_bag and @heap.units() == old @heap.units() + bead.units
  claim @thread.is_rest_of(old @thread, index)
  claim @heap.dabs.size == below.size + 1 and identical(@heap.dabs[..below.size], below)
  claim landing.is_made_from(@heap.dabs[below.size], bead, (old @thread).radius(index))
  claim landing.is_on_top(@heap.dabs[below.size], below)
  claim landing.is_held_up(@heap.dabs[below.size], below)
  claim landing.is_in_its_rope(@heap.dabs[below.size], bead, below)

  // What hung on to the bead now hangs on to its dab, and no other link changes. With a wrong root,
  // a rope could take older icing for its own tail, and land in it.
  claim every i, other in @thread.beads {
    link = old @thread.beads[if i < index { i } else { i + 1 }].link
    if i == index and link is :joined {
      other.link is :rooted(root) and root.dab == below.size
    } else {
      identical(other.link, link)
    }
  }

  @heap.land(@dab_for(index))
  position = @thread.beads[index].position
  behind = @thread.lower_end(index) else position
  @thread.remove_landed(index, Root { dab: @heap.dabs.size - 1, position, behind })
}
