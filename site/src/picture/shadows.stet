// Where the icing keeps the light from the cake, and from other icing.
import ./raster { Area, Raster }
import ./rope { Knot, Piece }
import ../physics/field { Field }
import ../rules/space { Vec3, cake_radius, vec2, vec3, within }

// The light comes from a window that's up high, to the left and a little in front.
pub const to_light = vec3(-0.48, -0.36, 0.8)

// This covers the square around the cake, as it's seen from above, with a cell for each millimeter.
const size = (2.0 * cake_radius).to_int_clamped()
pub const area = Area { left: 0, top: 0, width: size, height: size }

// For each place on the cake, the height of the icing that's between it and the window.
pub type Shadows { heights: Field }

pub fn Shadows.of(pieces: [Piece]) -> Shadows {
  cast = Raster.of(pieces.map(piece => piece.capsule(1.0, shadow_of)), area, _ => 0.0)
  heights = Field.blurred(
    size,
    size,
    1,
    (column, row) => F64(cast.nearness[row * cast.area.width + column]),
  )
  Shadows { heights }
}

// Where a point's shadow falls, with the point's height as z.
fn shadow_of(point: Vec3) -> Vec3 {
  spot = point.xy() - to_light.xy() * (point.z / to_light.z)
  vec3(cake_radius + spot.x, cake_radius - spot.y, point.z)
}

// The share of the window's light that gets to a knot.
pub fn Shadows.light_at(self, knot: Knot) -> F64 {
  lit_side = shadow_of(knot.position + to_light * knot.radius)
  1.0 - within((@heights.at(lit_side.xy() - vec2(0.5, 0.5)) - lit_side.z - 2.0) * 0.25, 0.7)
}

// A picture of the shadows on the cake, to fill `area`.
pub fn Shadows.pixels(self) -> List<u32> {
  opacities = Field.blurred(
    size,
    size,
    1,
    (column, row) => within(@heights.values[row * size + column] * 45.0, 100.0),
  )
  opacities.values.map(opacity => (u32(opacity.to_int_clamped(0, 255)) << 24) | 24)
}
