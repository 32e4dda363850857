// The color of one point on the icing's surface. This runs for every pixel, in vectors, so it uses
// F32s and has no branches. Points and directions are as the camera sees them.
import shading { Rgb, Vec3 }
import ./camera { Camera }
import ./rope { Knot, Piece }
import ./shadows { Shadows, to_light }
import ../rules/space { vec3, within }

// `glinting` is the way that a surface faces if it reflects the window into the camera.
pub type Lights { window: Vec3, glinting: Vec3 }

pub fn Lights.new(camera: Camera) -> Lights {
  window = camera.view_of(to_light)
  Lights { window: window.to_f32(), glinting: unit((window + vec3(0.0, 0.0, 1.0)).to_f32()) }
}

// A piece of rope, with all that its pixels have in common worked out.
pub type Surface {
  direction: Vec3,
  length: F32,
  from: End,
  to: End,
  color: Rgb,
  deep_color: Rgb,
  ridges: F32,
  gloss: F32,
}

data End { side: Vec3, tangent: Vec3, window_light: F32 }

pub fn Surface.new(piece: Piece, camera: Camera, shadows: Shadows) -> Surface {
  span = (camera.view_of(piece.to.position - piece.from.position) * camera.pixels_per_mm).to_f32()
  color = piece.color
  Surface {
    direction: unit(span),
    length: max(span.length(), 1e-3),
    from: End.of(piece.from, camera, shadows),
    to: End.of(piece.to, camera, shadows),
    color,
    deep_color: color.times(color).times(color).times(shading.rgb(0.6, 0.42, 0.4)),
    ridges: F32(piece.ridges),
    gloss: F32(piece.gloss),
  }
}

fn End.of(knot: Knot, camera: Camera, shadows: Shadows) -> End {
  End {
    side: camera.view_of(knot.side).to_f32(),
    tangent: camera.view_of(knot.tangent).to_f32(),
    window_light: F32(shadows.light_at(knot)),
  }
}

// `offset` is measured from the piece's start. `openness` is 1, or less in a crease.
pub inline fn Surface.color_at(self, offset: Vec3, openness: F32, lights: Lights) -> Rgb {
  along = within(offset.dot(@direction), @length)
  share = along * (1.0 / @length)
  (normal, groove) = @ridged(offset - @direction * along, share)
  window_light = shading.mix(@from.window_light, @to.window_light, share)

  // Light soaks into icing, so it wraps past the edge of a shadow, and comes out a deeper color.
  facing = within(normal.dot(lights.window) * 0.7 + 0.3, 1.0)
  brightness = (0.56 - 0.22 * groove + 0.6 * facing * window_light) * openness
  body = @deep_color.mix(@color, brightness)
  body.mix(shading.white, @glint(normal.dot(lights.glinting)) * window_light)
}

// Chilled icing has a broad, dull sheen, and warm icing a small, bright one.
inline fn Surface.glint(self, alignment: F32) -> F32 {
  // Below a half there's no glint to see, and its powers would be subnormal floats, which are slow.
  broad = squared(squared(squared(squared(0.5 + within(alignment - 0.5, 0.5)))))
  broad * 0.16 + squared(squared(broad)) * (0.1 + 0.5 * @gloss)
}

// Gives the way that the surface faces, and how deep in a groove it is, from 0 to 1. `spoke` goes
// from the center line to the surface.
inline fn Surface.ridged(self, spoke: Vec3, share: F32) -> (Vec3, F32) {
  // Leaning with the tangent hides the corner between one piece and the next.
  tangent = @from.tangent.mix(@to.tangent, share)
  outward = unit(spoke - tangent * spoke.dot(tangent))

  // Turning by the angle round the rope seven times gives a wave with a crest for each ridge.
  side = @from.side.mix(@to.side, share)
  around = @direction.cross(outward)
  once = shading.vec2(outward.dot(side), -around.dot(side))
  twice = once.rotate(once)
  wave = twice.rotate(twice).rotate(twice.rotate(once))
  (unit(outward + around * (0.62 * @ridges * wave.y)), @ridges * (0.5 - 0.5 * wave.x))
}

inline fn squared(value: F32) -> F32 { value * value }

inline fn unit(vector: Vec3) -> Vec3 { vector * (1.0 / (vector.length_squared() + 1e-9).sqrt()) }
