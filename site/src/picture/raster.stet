// Works out which of many rounded rods is nearest at each pixel.
import shading
import ../rules/space { Vec2, Vec3, vec2, within }

// A rod with round ends. It's measured in pixels, and z is nearness.
pub data Capsule { from: Vec3, to: Vec3, from_radius: F64, to_radius: F64 }

// A rectangle of pixels.
pub data Area { left: Int, top: Int, width: Int, height: Int }

// The pixels that some capsules cover, in a picture of this size.
pub fn Area.around(capsules: [Capsule], size: Vec2) -> Area {
  var low = size, high = Vec2.zero()
  for capsule in capsules {
    radius = max(capsule.from_radius, capsule.to_radius) + 2.0
    low = low.min(capsule.from.xy().min(capsule.to.xy()).map(edge => edge - radius))
    high = high.max(capsule.from.xy().max(capsule.to.xy()).map(edge => edge + radius))
  }

  corner = low.max(Vec2.zero()).map(edge => edge.floor())
  extent = high.min(size) - corner
  Area {
    left: corner.x.to_int_clamped(),
    top: corner.y.to_int_clamped(),
    width: extent.x.ceil().to_int_clamped(1),
    height: extent.y.ceil().to_int_clamped(1),
  }
}

// Pixels are worked on in runs of this many, which is one Wasm vector.
pub const run = 4

// The owner of a pixel that no capsule covers.
pub const nobody = u32.max_value()

// The lists go row by row. A pixel's owner is the index of the capsule that shows there.
pub data Raster { area: Area, nearness: List<F32>, owners: List<u32> }

// `ground` gives the nearness of the cake in each row of the picture. It hides whatever has sunk
// into it.
pub fn Raster.of(capsules: [Capsule], area: Area, ground: fn(Int) -> F64) -> Raster {
  // The spare columns let a run go past the end of a row.
  padded = Area { ..area, width: area.width + run }
  var raster = Raster {
    area: padded,
    nearness: [],
    owners: List.filled(padded.width * padded.height, nobody),
  }

  raster.nearness.reserve(raster.owners.size)
  for row in 0..area.height {
    raster.nearness.grow_by(padded.width, F32(ground(area.top + row)))
  }

  for i, capsule in capsules {
    cover(edit raster.nearness, edit raster.owners, padded, capsule, u32(i))
  }

  raster
}

// Visits the runs of pixels that a capsule may cover. For each, it gives the index of the first
// pixel, and where the middle of that pixel is from the capsule's start.
pub inline fn visit_runs(area: Area, capsule: Capsule, each: fn(Int, F32, F32)) {
  corner = vec2(F64(area.left) + 0.5, F64(area.top) + 0.5)
  (from, to) = (capsule.from.xy() - corner, capsule.to.xy() - corner)
  radius = max(capsule.from_radius, capsule.to_radius)
  (first_column, last_column) = pixels_between(from.x, to.x, radius, area.width - run)
  (first_row, last_row) = pixels_between(from.y, to.y, radius, area.height)
  runs = (last_column - first_column).ceil_div(run)
  first_x = F32(F64(first_column) - from.x)

  // The floats count along with the indexes, since converting those in the loop is much slower.
  var y = F32(F64(first_row) - from.y)
  for row in first_row..last_row {
    var x = first_x, at = row * area.width + first_column
    for _ in 0..runs {
      each(at, x, y)
      x += F32(run)
      at += run
    }

    y += 1.0
  }
}

fn pixels_between(a: F64, b: F64, margin: F64, limit: Int) -> (Int, Int) {
  first = (min(a, b) - margin + 1.0).to_int_clamped(0, limit)
  (first, (max(a, b) + margin + 1.0).to_int_clamped(0, limit))
}

simd fn cover(edit nearness: [F32], edit owners: [u32], area: Area, capsule: Capsule, owner: u32) {
  outline = Outline.of(capsule)
  visit_runs(area, capsule, (at, x, y) => {
    edit nearest = nearness[at..at + run]
    edit owned = owners[at..at + run]
    for k in 0..run {
      surface = outline.nearness_at(x + F32(k), y)
      is_nearer = surface > nearest[k]
      owned[k] = if is_nearer { owner } else { owned[k] }
      nearest[k] = if is_nearer { surface } else { nearest[k] }
    }
  })
}

// What a capsule's pixels all have in common. The rates are for each pixel along its direction.
data Outline {
  direction: shading.Vec2,
  length: F32,
  radius: F32,
  radius_rate: F32,
  nearness: F32,
  nearness_rate: F32,
  tilt: F32,
}

fn Outline.of(capsule: Capsule) -> Outline {
  span = (capsule.to - capsule.from).to_f32()
  length = max(span.xy().length(), 1e-3)
  Outline {
    direction: span.xy().normalize() else shading.vec2(1, 0),
    length,
    radius: F32(capsule.from_radius),
    radius_rate: F32(capsule.to_radius - capsule.from_radius) / length,
    nearness: F32(capsule.from.z),
    nearness_rate: span.z / length,
    tilt: span.z / max(span.length(), 1e-3),
  }
}

// A capsule is a row of balls, and the one that shows is toward the end that tilts to the camera.
// Outside the capsule a square root makes this NaN, which is never nearer than anything.
inline fn Outline.nearness_at(self, x: F32, y: F32) -> F32 {
  along = x * @direction.x + y * @direction.y
  across = x * @direction.y - y * @direction.x
  radius = @radius + @radius_rate * within(along, @length)
  room = radius * radius - across * across
  ball = within(along + room.sqrt() * @tilt, @length)
  @nearness + ball * @nearness_rate + (room - (along - ball) * (along - ball)).sqrt()
}
