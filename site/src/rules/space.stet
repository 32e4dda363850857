// Lengths are in millimeters. The origin is the middle of the cake's top, and z points up. The
// rules and the physics turn with the cake, so to them it's the bag that goes round.
import vectors

pub type Vec2 = vectors.Vec2<F64>
pub type Vec3 = vectors.Vec3<F64>

pub const cake_radius = 92.0

pub fn vec2(x: F64, y: F64) -> Vec2 { vectors.vec2(x, y) }
pub fn vec3(x: F64, y: F64, z: F64) -> Vec3 { vectors.vec3(x, y, z) }

pub fn above(spot: Vec2, height: F64) -> Vec3 { vec3(spot.x, spot.y, height) }

pub fn turned(spot: Vec2, angle: F64) -> Vec2 { spot.rotate(vec2(angle.cos(), angle.sin())) }

// Shortens a vector that's longer than `limit`.
pub fn limited(vector: Vec2, limit: F64) -> Vec2 {
  length = vector.length()
  if length > limit { vector * (limit / length) } else { vector }
}

pub fn mix(from: F64, to: F64, share: F64) -> F64 { from + (to - from) * share }

// Keeps a value between 0 and `limit`. In Wasm this is quicker than `clamp`, which looks for NaN.
pub inline fn within<T: Float + Ordered>(value: T, limit: T) -> T {
  positive = if value < 0.0 { 0.0 } else { value }
  if limit < positive { limit } else { positive }
}

expect limited(vec2(6.0, 8.0), 5.0) == vec2(3.0, 4.0)
expect limited(vec2(1.0, 2.0), 5.0) == vec2(1.0, 2.0)
