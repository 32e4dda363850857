// Looks down at the cake from the front, with no perspective. Here x points right and y points
// away, whichever way the cake has turned.
import ../rules/space { Vec2, Vec3, vec2, vec3 }

pub data Camera {
  // The picture's size, and where the middle of the cake is in it, in pixels.
  size: Vec2,
  center: Vec2,
  pixels_per_mm: F64,
  // The cosine and sine of the camera's angle above the horizon.
  cos: F64,
  sin: F64,
}

// Fits the cake and the bag into a picture. `overhead` goes from 0 for the usual view to 1 for
// straight down.
pub fn Camera.fitting(size: Vec2, overhead: F64) -> Camera {
  angle = space.mix(41.0, 90.0, overhead).to_radians()
  above_center = space.mix(130.0, 138.0, overhead)
  below_center = space.mix(116.0, 112.0, overhead)
  pixels_per_mm = min(size.x / 224.0, size.y / (above_center + below_center))
  center = size / 2.0 + vec2(0.0, (above_center - below_center) / 2.0 * pixels_per_mm)
  Camera { size, center, pixels_per_mm, cos: angle.cos(), sin: angle.sin() }
}

// The same view, with more or fewer pixels.
pub fn Camera.scaled(self, factor: F64) -> Camera {
  Camera {
    ..self,
    size: @size * factor,
    center: @center * factor,
    pixels_per_mm: @pixels_per_mm * factor,
  }
}

pub fn Camera.toward(self) -> Vec3 { vec3(0.0, -@cos, @sin) }

// A direction as the camera sees it, where x is to the right, y is down, and z is toward it.
pub fn Camera.view_of(self, direction: Vec3) -> Vec3 {
  vec3(direction.x, -direction.y * @sin - direction.z * @cos, direction.dot(@toward()))
}

// Gives a point's pixel as x and y, and as z its nearness to the camera, also in pixels.
pub fn Camera.project(self, point: Vec3) -> Vec3 {
  @view_of(point) * @pixels_per_mm + space.above(@center, 0.0)
}

pub fn Camera.nearness_of_cake(self, row: Int) -> F64 { (F64(row) + 0.5 - @center.y) * @cos / @sin }

// The point that a pixel shows, at the level of the cake's top.
pub fn Camera.spot_at(self, pixel: Vec2) -> Vec2 {
  seen = (pixel - @center) / @pixels_per_mm
  vec2(seen.x, -seen.y / @sin)
}

test "a pixel leads back to the point that it shows" {
  camera = Camera.fitting(vec2(900.0, 700.0), each(0.0, 0.4, 1.0))
  point = vec3(30.0, -50.0, 20.0)
  pixel = camera.project(space.above(point.xy(), 0.0)).xy()
  expect (camera.spot_at(pixel) - point.xy()).length() < 1e-9
}
