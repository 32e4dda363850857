// A piece of laid icing: when it's over another, and how it may change as it slumps.
import ./paste { Paste, Share, Units }
import ./space { Vec2, Vec3, above, cake_radius }

// A length in millimeters. The range is far more than a cake needs, and is there to keep out NaN.
pub type Length = F64 where 0.0 <= it <= 1e9

// A point on the cake, as it's seen from above. This range also keeps out NaN.
pub type Spot = Vec2 where it.x.abs() <= 1e9 and it.y.abs() <= 1e9

// Icing is soft, so two dabs squeeze past each other until they're this share of their radii apart.
pub const firm_share = 0.85

// A short piece of rope that lies on the cake.
pub data Dab {
  units: Units,
  paste: Paste = Paste {},
  spot: Spot,
  // The height of its upper surface.
  top: Length = 0.0,
  radius: Length,
  // How much height it adds to what it lies on.
  thickness: Length,
  // How far it has slumped.
  sag: Share = 0.0,
  place: Place,
}

// Where a dab comes in the rope that it's part of.
pub data Place {
  rope: Int,
  // The length of rope that was laid before it.
  along: F64 = 0.0,
  // The index of the dab that it's joined to.
  previous: Int? = none,
}

pub fn Dab.center(self) -> Vec3 { above(@spot, @top - @radius) }

// The margin is for rounding, so that a dab can slide along the rim.
pub fn Dab.is_within_rim(self) -> Bool {
  claim if result { @spot.length() + @radius <= 92.001 } else { @spot.length() + @radius > 92.0 }

  @spot.length() + @radius <= cake_radius + 1e-9
}

// How squarely this dab lies over another: 1 if they're in line, and 0 if it misses. The dabs
// within a width and a half along the same rope are one body with it, so it isn't over those.
pub fn Dab.overlap(self, other: Dab) -> F64 {
  width = @radius + other.radius
  if @place.rope == other.place.rope and @place.along - other.place.along < width * 1.5 {
    return 0.0
  }

  reach = width * firm_share
  distance_squared = (@spot - other.spot).length_squared()
  if distance_squared >= reach * reach { return 0.0 }
  1.0 - distance_squared / (reach * reach)
}

// Says which dabs overlap, and how squarely. The margins are for rounding.
pub proof fn overlap_in_figures(dab: Dab, other: Dab) {
  require 0.001 <= dab.radius <= 3.2, other.radius <= 3.2

  spec width = dab.radius + other.radius
  spec distance = (dab.spot - other.spot).length()
  spec is_same_rope = dab.place.rope == other.place.rope
  spec rope_between = dab.place.along - other.place.along
  spec is_own_tail = is_same_rope and rope_between < 1.5 * width
  claim if is_own_tail { rope_between < 10.0 and dab.overlap(other) == 0.0 }
  claim if distance >= 0.851 * width { dab.overlap(other) == 0.0 }
  claim if not is_own_tail and distance <= 0.849 * width { dab.overlap(other) > 0.0 }
  claim if not is_own_tail and distance <= 0.5 * width { dab.overlap(other) >= 0.65 }
  claim if not is_own_tail and distance <= 0.02 * width { dab.overlap(other) >= 0.999 }
}

// The height of this dab's top if it rested on `other` alone, or 0 if it would miss it.
pub fn Dab.top_on(self, other: Dab) -> F64 {
  claim if @overlap(other) > 0.0 { result >= other.top } else { result == 0.0 }
  claim result <= other.top + @thickness
  claim if @overlap(other) > 0.0 { result == other.top + @thickness * min(@overlap(other), 1.0) }

  overlap = @overlap(other)
  if overlap > 0.0 { stacked(other.top, @thickness, min(overlap, 1.0)) } else { 0.0 }
}

fn stacked(top: Length, thickness: Length, overlap: Share) -> F64 {
  claim top <= result <= top + thickness

  top + thickness * overlap
}

pub spec fn Dab.is_clear_of(self, older: Dab) -> Bool {
  if @overlap(older) > 0.0 { @top >= older.top }
}

// It's the same icing, and it hasn't risen, or moved to where it would hang over the rim.
pub spec fn Dab.is_slumped_from(self, was: Dab) -> Bool {
  @units == was.units
    and identical(@place, was.place)
    and identical(@radius, was.radius)
    and identical(@paste, Paste { ..was.paste, warmth: @paste.warmth })
    and @radius <= @thickness <= was.thickness
    and @thickness <= @top <= was.top
    and (identical(@spot, was.spot) or @is_within_rim())
}

pub fn Dab.slumped_toward(self, shape: Dab) -> Dab {
  proved require @radius <= @thickness <= @top

  claim result.is_slumped_from(self)
  claim if shape.is_slumped_from(self) { identical(result, shape) }

  var slumped = Dab { ..self, spot: shape.spot, sag: shape.sag }
  if not slumped.is_within_rim() { slumped.spot = @spot }
  slumped.paste.warmth = shape.paste.warmth
  slumped.thickness = between(shape.thickness, @radius, @thickness)
  slumped.top = between(shape.top, slumped.thickness, @top)
  slumped
}

fn between(length: Length, least: Length, most: Length) -> Length {
  if length < least { least } else if length > most { most } else { length }
}
