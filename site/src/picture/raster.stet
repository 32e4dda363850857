// Works out which of many rounded rods is nearest at each pixel.
import ../rules/space { Vec2, Vec3, within }

// A rod with round ends. It's measured in pixels, and z is nearness.
pub data Capsule { from: Vec3, to: Vec3, from_radius: F64, to_radius: F64 }

// A rectangle of pixels.
pub data Area { left: Int, top: Int, width: Int, height: Int }

// The pixels that some capsules cover, in a picture of this size.
pub fn Area.around(capsules: [Capsule], size: Vec2) -> Area {
  var low = size, high = Vec2.zero()
  for capsule in capsules {
    radius = max(capsule.from_radius, capsule.to_radius) + 2.0
    low = low.min(capsule.from.xy().min(capsule.to.xy()).map(edge => edge - radius))
    high = high.max(capsule.from.xy().max(capsule.to.xy()).map(edge => edge + radius))
  }

  corner = low.max(Vec2.zero()).map(edge => edge.floor())
  extent = high.min(size) - corner
  Area {
    left: corner.x.to_int_clamped(),
    top: corner.y.to_int_clamped(),
    width: extent.x.ceil().to_int_clamped(1),
    height: extent.y.ceil().to_int_clamped(1),
  }
}

// The nearness of a pixel that nothing covers.
pub const nothing: F32 = -1e9

// The lists go row by row. Where a pixel is covered, its owner is the index of a capsule.
pub data Raster { area: Area, nearness: List<F32>, owners: List<u32> }

pub fn Raster.of(capsules: [Capsule], area: Area) -> Raster {
  count = area.width * area.height
  var raster = Raster {
    area,
    nearness: List.filled(count, nothing),
    owners: List.filled(count, u32(0)),
  }

  // Later capsules tend to hide earlier ones, and a hidden pixel is quick to skip.
  for i, capsule in reverse capsules { raster.cover(capsule, u32(i)) }
  raster
}

fn Raster.cover(edit self, capsule: Capsule, owner: u32) {
  Area { left, top, width, height } = @area
  from = capsule.from - space.vec3(F64(left) + 0.5, F64(top) + 0.5, 0.0)
  span = capsule.to - capsule.from
  radius = max(capsule.from_radius, capsule.to_radius)
  nearest = F32(from.z + max(span.z, 0.0) + radius)
  outline = Outline.of(capsule)
  (first_column, last_column) = pixels_between(from.x, from.x + span.x, radius, width)
  (first_row, last_row) = pixels_between(from.y, from.y + span.y, radius, height)
  for row in first_row..last_row {
    for column in first_column..last_column {
      pixel = row * width + column
      if @nearness[pixel] >= nearest { continue }
      bulge = outline.bulge_at(space.vec2(F64(column), F64(row)) - from.xy()) else continue
      if F32(from.z + bulge) > @nearness[pixel] {
        @nearness[pixel] = F32(from.z + bulge)
        @owners[pixel] = owner
      }
    }
  }
}

fn pixels_between(a: F64, b: F64, margin: F64, limit: Int) -> (Int, Int) {
  (
    (min(a, b) - margin + 1.0).to_int_clamped(0, limit),
    (max(a, b) + margin + 1.0).to_int_clamped(0, limit),
  )
}

// What a capsule's pixels all have in common. The rates are for each pixel along its direction.
data Outline {
  direction: Vec2,
  length: F64,
  radius: F64,
  radius_rate: F64,
  nearness_rate: F64,
  tilt: F64,
}

fn Outline.of(capsule: Capsule) -> Outline {
  span = capsule.to - capsule.from
  length = max(span.xy().length(), 1e-3)
  Outline {
    direction: span.xy().normalize() else space.vec2(1.0, 0.0),
    length,
    radius: capsule.from_radius,
    radius_rate: (capsule.to_radius - capsule.from_radius) / length,
    nearness_rate: span.z / length,
    tilt: span.z / max(span.length(), 1e-3),
  }
}

// How much nearer the surface is than the capsule's start, at a pixel that's measured from there.
// A capsule is a row of balls, and the one that shows is toward the end that tilts to the camera.
inline fn Outline.bulge_at(self, offset: Vec2) -> F64? {
  along = offset.dot(@direction)
  across = offset.cross(@direction)
  radius = @radius + @radius_rate * within(along, @length)
  room = radius * radius - across * across
  if room <= 0.0 { return none }
  ball = within(along + room.sqrt() * @tilt, @length)
  rise = room - (along - ball) * (along - ball)
  if rise <= 0.0 { return none }
  ball * @nearness_rate + rise.sqrt()
}
