// The color of one point on the icing's surface.
import shading { Rgb }
import ./rope { Piece }
import ../rules/space { Vec3, vec3, within }

// The light comes from a window that's up high, to the left and a little in front.
pub const to_light = vec3(-0.48, -0.36, 0.8)

pub data Lighting {
  // The direction that a surface faces if it reflects the window into the camera.
  glinting: Vec3,
  // How much of the window, and of the rest of the room, this point can see. Each is from 0 to 1.
  window: F64,
  room: F64,
}

pub inline fn color_at(piece: Piece, point: Vec3, lighting: Lighting) -> Rgb {
  (normal, groove) = surface_at(piece, point)

  // Light soaks into icing, so it wraps past the edge of a shadow, and comes out a deeper color.
  facing = within(normal.dot(to_light) * 0.7 + 0.3, 1.0)
  sky = (0.56 + 0.1 * normal.z) * lighting.room * (1.0 - 0.3 * groove)
  brightness = sky + 0.5 * facing * lighting.window * (0.4 + 0.6 * lighting.room)
  deep = piece.color.times(piece.color).times(piece.color).times(shading.rgb(0.6, 0.42, 0.4))
  body = deep.mix(piece.color, F32(brightness))
  glint = glint_of(within(normal.dot(lighting.glinting), 1.0), piece.gloss)
  body.mix(shading.white, F32(glint * lighting.window))
}

// Chilled icing has a broad, dull sheen, and warm icing a small, bright one.
inline fn glint_of(alignment: F64, gloss: F64) -> F64 {
  broad = squared(squared(squared(squared(alignment))))
  broad * 0.16 + squared(squared(broad)) * (0.1 + 0.5 * gloss)
}

inline fn squared(value: F64) -> F64 { value * value }

// Gives the way that the surface faces, and how deep in a groove the point is, from 0 to 1.
inline fn surface_at(piece: Piece, point: Vec3) -> (Vec3, F64) {
  span = piece.to.position - piece.from.position
  offset = point - piece.from.position
  per_length = 1.0 / (span.length_squared() + 1e-9).sqrt()
  share = within(offset.dot(span) * per_length * per_length, 1.0)

  // Leaning with the tangent hides the corner between one piece and the next.
  tangent = piece.from.tangent.mix(piece.to.tangent, share)
  spoke = offset - span * share
  outward = unit(spoke - tangent * spoke.dot(tangent))
  if piece.ridges == 0.0 { return (outward, 0.0) }

  // Turning by the angle round the rope seven times gives a wave with a crest for each ridge.
  side = piece.from.side.mix(piece.to.side, share)
  around = span.cross(outward) * per_length
  once = space.vec2(outward.dot(side), -around.dot(side))
  twice = once.rotate(once)
  wave = twice.rotate(twice).rotate(twice).rotate(once)
  (unit(outward + around * (0.62 * piece.ridges * wave.y)), piece.ridges * (0.5 - 0.5 * wave.x))
}

inline fn unit(vector: Vec3) -> Vec3 { vector * (1.0 / (vector.length_squared() + 1e-9).sqrt()) }
