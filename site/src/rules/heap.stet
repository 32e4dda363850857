// The icing that has been laid down, and the rule that new icing lands on top of it.
import ./landing
import ./paste { Paste, Share, Units }
import ./space { Vec2, Vec3, above, cake_radius }
import ./squares { Squares }
import ./thread { widest_radius }

// A length in millimeters. The range is far more than a cake needs, and is there to keep out NaN.
pub type Length = F64 where 0.0 <= it <= 1e9

// A point on the cake, as it's seen from above. This range also keeps out NaN.
pub type Spot = Vec2 where it.x.abs() <= 1e9 and it.y.abs() <= 1e9

// Icing is soft, so two dabs squeeze past each other until they're this share of their radii apart.
pub const firm_share = 0.85

// A short piece of rope that lies on the cake.
pub data Dab {
  units: Units,
  paste: Paste = Paste {},
  spot: Spot,
  // The height of its upper surface.
  top: Length = 0.0,
  radius: Length,
  // How much height it adds to what it lies on.
  thickness: Length,
  // How far it has slumped.
  sag: Share = 0.0,
  place: Place,
}

// Where a dab comes in the rope that it's part of.
pub data Place {
  rope: Int,
  // The length of rope that was laid before it.
  along: F64 = 0.0,
  // The index of the dab that it's joined to.
  previous: Int? = none,
}

pub fn Dab.center(self) -> Vec3 { above(@spot, @top - @radius) }

// The margin is for rounding, so that a dab can slide along the rim.
pub fn Dab.is_within_rim(self) -> Bool { @spot.length() + @radius <= cake_radius + 1e-9 }

// How squarely this dab lies over another: 1 if they're in line, and 0 if it misses. The dabs
// within a width and a half along the same rope are one body with it, so it isn't over those.
pub fn Dab.overlap(self, other: Dab) -> F64 {
  width = @radius + other.radius
  if @place.rope == other.place.rope and @place.along - other.place.along < width * 1.5 {
    return 0.0
  }

  reach = width * firm_share
  distance_squared = (@spot - other.spot).length_squared()
  if distance_squared >= reach * reach { return 0.0 }
  1.0 - distance_squared / (reach * reach)
}

// Says which dabs overlap, and how squarely. The margins are for rounding.
pub proof fn overlap_in_figures(dab: Dab, other: Dab) {
  require 0.001 <= dab.radius <= 3.2, other.radius <= 3.2

  spec width = dab.radius + other.radius
  spec distance = (dab.spot - other.spot).length()
  spec is_same_rope = dab.place.rope == other.place.rope
  spec rope_between = dab.place.along - other.place.along
  spec is_own_tail = is_same_rope and rope_between < 1.5 * width
  claim if is_own_tail { rope_between < 10.0 and dab.overlap(other) == 0.0 }
  claim if distance >= 0.851 * width { dab.overlap(other) == 0.0 }
  claim if not is_own_tail and distance <= 0.849 * width { dab.overlap(other) > 0.0 }
  claim if not is_own_tail and distance <= 0.5 * width { dab.overlap(other) >= 0.65 }
  claim if not is_own_tail and distance <= 0.02 * width { dab.overlap(other) >= 0.999 }
}

// The height of this dab's top if it rested on `other` alone, or 0 if it would miss it.
pub fn Dab.top_on(self, other: Dab) -> F64 {
  claim if @overlap(other) > 0.0 { result >= other.top } else { result == 0.0 }
  claim result <= other.top + @thickness
  claim if @overlap(other) > 0.0 { result == other.top + @thickness * min(@overlap(other), 1.0) }

  overlap = @overlap(other)
  if overlap > 0.0 { stacked(other.top, @thickness, min(overlap, 1.0)) } else { 0.0 }
}

fn stacked(top: Length, thickness: Length, overlap: Share) -> F64 {
  claim top <= result <= top + thickness

  top + thickness * overlap
}

pub spec fn Dab.is_clear_of(self, older: Dab) -> Bool {
  if @overlap(older) > 0.0 { @top >= older.top }
}

// The dabs are in the order in which they landed.
pub type Heap { pub readonly dabs: List<Dab> = [], squares: Squares = Squares() }
  // No dab is ever lower than an older one that it overlaps, however they've slumped.
  claim every later, dab in @dabs {
    every earlier in 0..later { dab.is_clear_of(@dabs[earlier]) }
  }
  // A rope is named for its first dab, so the next index is a name that no rope has yet.
  claim every i, dab in @dabs { dab.place.rope <= i }
  // No dab is in the cake. However flat it gets, its middle stays above the cake's top.
  claim every dab in @dabs { dab.radius <= dab.thickness <= dab.top }
  claim every i, dab in @dabs { dab.radius <= widest_radius and @squares.has(i, dab.spot) }

pub fn Heap.new() -> Heap { Heap {} }

pub spec fn Heap.units(self) -> Int { @dabs.sum(dab => dab.units) }

pub spec fn Heap.loose_ends(self) -> Int { @dabs.count(dab => dab.place.previous is none) }

// Lays a dab on top of whatever is under it. A rope can bridge a small hollow, so a dab that
// arrives a little higher than that stays where it is. Returns the height of its top.
pub fn Heap.land(edit self, dab: Dab) -> ignorable Length {
  proved require dab.place.rope <= @dabs.size
  proved require dab.radius <= dab.thickness and dab.radius <= widest_radius

  claim identical(@dabs, old @dabs + [Dab { ..dab, top: result }])
  claim every other in old @dabs { result >= dab.top_on(other) }

  // It's never in the cake, and never lower than icing that it overlaps.
  claim result >= dab.thickness
  claim every other in old @dabs {
    if dab.overlap(other) > 0.0 { result >= other.top }
  }

  // Nor does it hang in the air.
  claim result == (old self).resting_top(dab) or result <= (old self).resting_top(dab) + dab.radius
  claim landing.is_held_up(Dab { ..dab, top: result }, old @dabs)

  rest = @resting_top(dab)
  bridge = min(dab.top, rest + dab.radius)
  top: Length = if bridge > rest { bridge } else { rest }

  @squares.add(@dabs.size, dab.spot)
  @dabs.push(Dab { ..dab, top })
  top
}

// Gives a dab a new shape as it slumps, or as much of that shape as the rules allow.
pub fn Heap.settle(edit self, index: Int, shape: Dab) {
  claim @units() == old @units() and @loose_ends() == old @loose_ends()
  claim @dabs.size == old @dabs.size
  claim every i, other in old @dabs { i == index or identical(@dabs[i], other) }
  claim @dabs[index].is_slumped_from(old @dabs[index])
  claim if shape.is_slumped_from(old @dabs[index]) and (old self).has_room_for(index, shape) {
    identical(@dabs[index], shape)
  }

  was = @dabs[index]
  wanted = was.slumped_toward(shape)

  // A dab that can't creep any further can still sink.
  dab = @fitted(index, wanted)
    else @fitted(index, Dab { ..wanted, spot: was.spot })
    else panic("a dab always has room where it lies")
  @squares.move(index, was.spot, dab.spot)
  @dabs[index] = dab
}

// In this shape, the dab at `index` would be under no older dab, and over no newer one.
pub spec fn Heap.has_room_for(self, index: Int, shape: Dab) -> Bool {
  every i, other in @dabs {
    if i < index { shape.is_clear_of(other) } else { i == index or other.is_clear_of(shape) }
  }
}

// Stops a sinking dab at the older ones that are under it. Returns none if it has crept into the
// side of older icing, or over newer icing.
fn Heap.fitted(self, index: Int, shape: Dab) -> Dab? {
  proved require shape.radius <= widest_radius

  claim if result is some(dab) {
    identical(dab, Dab { ..shape, top: dab.top })
      and shape.top <= dab.top <= @dabs[index].top
      and @has_room_for(index, dab)
  }

  claim if @has_room_for(index, shape) and shape.top <= @dabs[index].top {
    identical(result, some(shape))
  }

  neighbors = @squares.near(shape.spot)

  // No dab that matters is left out.
  prove every i, other in @dabs {
    if shape.overlap(other) > 0.0 or other.overlap(shape) > 0.0 { neighbors.has(i) }
  } by {
    overlaps_are_near(shape, other)
  }

  var lowest = shape.top, highest = @dabs[index].top
  for at, near in neighbors {
    invariant lowest >= shape.top and highest <= @dabs[index].top
    invariant every i, other in @dabs {
      if neighbors[..at].has(i) and i < index and shape.overlap(other) > 0.0 { lowest >= other.top }
    }

    invariant every i, other in @dabs {
      if neighbors[..at].has(i) and i > index and other.overlap(shape) > 0.0 {
        highest <= other.top
      }
    }

    other = @dabs[near]
    if near < index {
      if other.top > lowest and shape.overlap(other) > 0.0 { lowest = other.top }
    } else if near > index {
      if other.top < highest and other.overlap(shape) > 0.0 { highest = other.top }
    }
  }

  if lowest <= highest { Dab { ..shape, top: lowest } } else { none }
}

// It's the same icing, and it hasn't risen, or moved to where it would hang over the rim.
pub spec fn Dab.is_slumped_from(self, was: Dab) -> Bool {
  @units == was.units
    and identical(@place, was.place)
    and identical(@radius, was.radius)
    and identical(@paste, Paste { ..was.paste, warmth: @paste.warmth })
    and @radius <= @thickness <= was.thickness
    and @thickness <= @top <= was.top
    and (identical(@spot, was.spot) or @is_within_rim())
}

fn Dab.slumped_toward(self, shape: Dab) -> Dab {
  proved require @radius <= @thickness <= @top

  claim result.is_slumped_from(self)
  claim if shape.is_slumped_from(self) { identical(result, shape) }

  var slumped = Dab { ..self, spot: shape.spot, sag: shape.sag }
  if not slumped.is_within_rim() { slumped.spot = @spot }
  slumped.paste.warmth = shape.paste.warmth
  slumped.thickness = between(shape.thickness, @radius, @thickness)
  slumped.top = between(shape.top, slumped.thickness, @top)
  slumped
}

fn between(length: Length, least: Length, most: Length) -> Length {
  if length < least { least } else if length > most { most } else { length }
}

// Where a dab's top would come to rest if it were lowered from above.
pub fn Heap.resting_top(self, dab: Dab) -> F64 {
  claim result >= dab.thickness
  claim every other in @dabs { result >= dab.top_on(other) }
  claim result == dab.thickness
    or any other in @dabs { dab.overlap(other) > 0.0 and result == dab.top_on(other) }

  var highest: F64 = dab.thickness
  for other in @dabs {
    top = dab.top_on(other)
    if top > highest { highest = top }
  }

  highest
}

proof fn overlaps_are_near(a: Dab, b: Dab) {
  require a.radius <= widest_radius, b.radius <= widest_radius

  claim if a.overlap(b) > 0.0 { squares.are_near(a.spot, b.spot) }

  prove if a.overlap(b) > 0.0 {
    (a.spot.x - b.spot.x).abs() <= 5.45 and (a.spot.y - b.spot.y).abs() <= 5.45
  }
}
