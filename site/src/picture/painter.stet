// Paints the icing a pixel at a time, along with the shadow that it casts on the cake.
import shading { Rgb }
import ./camera { Camera }
import ./lighting { Lights, Surface }
import ./raster { Area, Capsule, Raster, run, visit_runs }
import ./rope { Piece }
import ./shadows { Shadows }
import ../rules/space { Vec3, vec3, within }

// From its low byte up, a pixel has red, green, blue and opacity.
pub data Layer { area: Area, pixels: List<u32> }

pub data Painting {
  // This is seen from above, and covers the square around the cake.
  shadow: Layer,
  icing: Layer,
  // This repeats any icing that could hide part of the bag.
  foreground: Layer?,
}

// What shows at each pixel, and how open it is to the light: 1, or less in a crease.
data Relief { seen: Raster, openness: List<F32>, lights: Lights }

pub fn paint(pieces: [Piece], camera: Camera, nozzle: Vec3) -> Painting {
  scale = camera.pixels_per_mm
  capsules = pieces.map(piece => piece.capsule(scale, point => camera.project(point)))
  relief = Relief.of(capsules, camera)
  cast = Shadows.of(pieces)
  var pixels = List.filled(relief.openness.size, u32(0))
  for i, piece in pieces {
    paint_piece(edit pixels, relief, u32(i), capsules[i], Surface(piece, camera, cast))
  }

  Painting {
    shadow: Layer { area: shadows.area, pixels: cast.pixels() },
    foreground: in_front_of(nozzle, relief.seen, pixels, camera),
    icing: Layer { area: relief.seen.area, pixels },
  }
}

fn Relief.of(capsules: [Capsule], camera: Camera) -> Relief {
  area = Area.around(capsules, camera.size)
  seen = Raster.of(capsules, area, row => camera.nearness_of_cake(row))
  var openness = List.filled(seen.nearness.size, F32(1))
  darken_creases(edit openness, seen, camera.pixels_per_mm * 0.7, 0.28)
  darken_creases(edit openness, seen, camera.pixels_per_mm * 1.9, 0.16)
  Relief { seen, openness, lights: Lights(camera) }
}

// The bag is drawn flat, so this treats it as an upright card just in front of the nozzle.
fn in_front_of(nozzle: Vec3, seen: Raster, pixels: [u32], camera: Camera) -> Layer? {
  card = camera.project(nozzle - vec3(0.0, 8.0, 0.0))
  height = (card.y - F64(seen.area.top)).to_int_clamped(0, seen.area.height)
  area = Area { ..seen.area, height }
  var front = List.filled(area.width * height, u32(0)), has_icing = false
  for row in 0..height {
    limit = F32(card.z + (card.y - F64(area.top + row)) * camera.sin / camera.cos)
    for at in row * area.width..(row + 1) * area.width {
      if seen.nearness[at] > limit { (front[at], has_icing) = (pixels[at], true) }
    }
  }

  if has_icing { Layer { area, pixels: front } } else { none }
}

// A pixel is in a crease if it's further away than those to either side, or those above and below.
simd fn darken_creases(edit openness: [F32], seen: Raster, distance: F64, strength: F32) {
  across = distance.round().to_int_clamped(1)
  down = across * seen.area.width
  count = openness.size - 2 * down
  if count <= 0 { return }
  edit middle = openness[down..][..count]
  here = seen.nearness[down..][..count]
  (left, right) = (seen.nearness[down - across..][..count], seen.nearness[down + across..][..count])
  (above, below) = (seen.nearness[..count], seen.nearness[2 * down..][..count])
  per_pixel = 1.0 / F32(across)
  for i in 0..count {
    sideways = crease((left[i] + right[i] - 2.0 * here[i]) * per_pixel)
    upright = crease((above[i] + below[i] - 2.0 * here[i]) * per_pixel)
    middle[i] *= 1.0 - strength * (sideways + upright)
  }
}

// The slight bend between two pieces of one rope isn't a crease. Nor is the edge of icing that's
// far in front, or a tower would have a dark halo.
inline fn crease(bend: F32) -> F32 {
  within(bend * 2.0 - 0.5, 1.0) * within(1.3 - bend * 0.08, 1.0)
}

simd fn paint_piece(
  edit pixels: [u32],
  relief: Relief,
  owner: u32,
  capsule: Capsule,
  surface: Surface,
) {
  Relief { seen, openness, lights } = relief
  visit_runs(seen.area, capsule, (at, x, y) => {
    owners = seen.owners[at..at + run]
    var shown: u32 = 0
    for k in 0..run {
      shown |= if owners[k] == owner { u32(1) << k } else { 0 }
    }

    if shown == 0 { return }
    (nearness, open) = (seen.nearness[at..at + run], openness[at..at + run])
    edit painted = pixels[at..at + run]
    for k in 0..run {
      offset = shading.vec3(x + F32(k), y, nearness[k] - F32(capsule.from.z))
      pixel = pixel_of(surface.color_at(offset, open[k], lights))
      painted[k] = if owners[k] == owner { pixel } else { painted[k] }
    }
  })
}

inline fn pixel_of(color: Rgb) -> u32 {
  byte_of(color.r) | (byte_of(color.g) << 8) | (byte_of(color.b) << 16) | 0xff00_0000
}

// Adding 2^23 leaves a whole number in a float's low bits. In Wasm that's quicker than converting.
inline fn byte_of(level: F32) -> u32 { (within(level, 1.0) * 255.0 + 8_388_608.0).bits() & 0xff }
