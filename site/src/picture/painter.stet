// Paints the icing a pixel at a time, along with the shadow that it casts on the cake.
import ./camera { Camera }
import ../physics/field { Field }
import ./lighting { Lighting, color_at, to_light }
import ./raster { Area, Capsule, Raster }
import ./rope { Piece }
import ../rules/space { Vec3, above, cake_radius, vec2, vec3, within }

// There are four bytes for each pixel: red, green, blue and opacity.
pub data Layer { area: Area, pixels: List<u8> }

// The shadow is seen from above, and covers the square around the cake.
pub data Painting { icing: Layer, shadow: Layer }

// The map of shadows has a cell for each millimeter.
const shadow_size = (2.0 * cake_radius).to_int_clamped()
const shadow_area = Area { left: 0, top: 0, width: shadow_size, height: shadow_size }

pub fn paint(pieces: [Piece], camera: Camera) -> Painting {
  capsules = capsules_of(pieces, camera.pixels_per_mm, point => camera.project(point))
  seen = Raster.of(capsules, Area.around(capsules, camera.size))
  shadows = shadows_of(pieces)
  Painting { icing: paint_icing(pieces, seen, shadows, camera), shadow: paint_shadow(shadows) }
}

fn capsules_of(pieces: [Piece], scale: F64, project: fn(Vec3) -> Vec3) -> List<Capsule> {
  pieces.map(piece => Capsule {
    from: project(piece.from.position),
    to: project(piece.to.position),
    from_radius: piece.from.radius * scale,
    to_radius: piece.to.radius * scale,
  })
}

// For each place on the cake, the height of the icing that's between it and the light.
fn shadows_of(pieces: [Piece]) -> Field {
  heights = Raster.of(capsules_of(pieces, 1.0, shadow_of), shadow_area).nearness
  Field.blurred(shadow_size, shadow_size, 2, (column, row) => {
    within(F64(heights[row * shadow_size + column]), 1e9)
  })
}

// Where a point's shadow falls in the map of shadows, with the point's height as z.
inline fn shadow_of(point: Vec3) -> Vec3 {
  spot = point.xy() - to_light.xy() * (point.z * (1.0 / to_light.z))
  vec3(cake_radius + spot.x, cake_radius - spot.y, point.z)
}

fn paint_shadow(shadows: Field) -> Layer {
  var pixels = List.filled(shadows.values.size * 4, u8(0))
  for i, height in shadows.values {
    pixels[i * 4] = 24
    pixels[i * 4 + 3] = u8((height * 34.0).to_int_clamped(0, 105))
  }

  Layer { area: shadow_area, pixels }
}

// The nearness of what's around each pixel, with a cell for every `stride` of them. A pixel that's
// further away than its surroundings is in a crease.
fn surroundings_of(seen: Raster, camera: Camera, stride: Int) -> Field {
  Area { top, width, height, .. } = seen.area
  Field.blurred(width / stride + 2, height / stride + 2, 3, (column, row) => {
    (x, y) = (min(column * stride, width - 1), min(row * stride, height - 1))
    cake = (F64(top + y) - camera.center.y) * camera.cos / camera.sin
    max(F64(seen.nearness[y * width + x]), cake)
  })
}

fn paint_icing(pieces: [Piece], seen: Raster, shadows: Field, camera: Camera) -> Layer {
  area = seen.area
  corner = vec2(F64(area.left) + 0.5, F64(area.top) + 0.5)
  stride = camera.pixels_per_mm.ceil().to_int_clamped(1)
  surroundings = surroundings_of(seen, camera, stride)
  glinting = (to_light + camera.toward()).normalize_or_zero()
  var pixels = List.filled(area.width * area.height * 4, u8(0))
  for row in 0..area.height {
    for column in 0..area.width {
      at = row * area.width + column
      if seen.nearness[at] == raster.nothing { continue }
      pixel = vec2(F64(column), F64(row))
      nearness = F64(seen.nearness[at])
      point = camera.unproject(above(corner + pixel, nearness))

      // Slumped icing is drawn as a wide rope that's partly sunk in the cake.
      if point.z < 0.0 { continue }
      hollow = surroundings.at(pixel / F64(stride)) - nearness
      crease = (hollow + 2.4 * sharpness(seen, at, stride * 2 / 3 + 1)) / camera.pixels_per_mm
      lighting = Lighting {
        glinting,
        window: window_light(shadows, point),
        room: room_light(crease),
      }

      color = color_at(pieces[seen.owners[at]], point, lighting)
      pixels.store_le32(at * 4, color.opaque().to_bytes())
    }
  }

  Layer { area, pixels }
}

// How sharp a valley a pixel is in. This finds the seams that are too narrow for the blur to show.
inline fn sharpness(seen: Raster, at: Int, reach: Int) -> F64 {
  down = reach * seen.area.width
  if at < down or at + down >= seen.nearness.size { return 0.0 }
  here = seen.nearness[at]
  sideways = (seen.nearness[at - reach] + seen.nearness[at + reach]) * 0.5 - here
  upright = (seen.nearness[at - down] + seen.nearness[at + down]) * 0.5 - here
  within(F64(sideways), F64(reach) * 0.3) + within(F64(upright), F64(reach) * 0.3)
}

inline fn window_light(shadows: Field, point: Vec3) -> F64 {
  1.0 - within((shadows.at(shadow_of(point).xy() - vec2(0.5, 0.5)) - point.z) * 0.3, 0.85)
}

// Icing that's far in front doesn't make a crease, or a tower would have a dark halo.
inline fn room_light(crease: F64) -> F64 {
  1.0 - within(crease * 0.36 + 0.1, 0.72) * within(1.5 - crease * 0.15, 1.0)
}
