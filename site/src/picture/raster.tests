import ../rules/space { vec2, vec3 }

// With its spare columns, this is 28 pixels wide.
fn raster_of(capsules: [Capsule]) -> Raster {
  Raster.of(capsules, Area { left: 0, top: 0, width: 24, height: 24 }, _ => -99.0)
}

fn rod(from: Vec3, to: Vec3) -> Capsule { Capsule { from, to, from_radius: 4.2, to_radius: 4.2 } }

// Tries a thousand balls along the capsule.
fn nearest_ball(capsule: Capsule, pixel: Vec2) -> F64 {
  var nearest = -99.0
  for step in 0..=1000 {
    center = capsule.from.mix(capsule.to, F64(step) / 1000.0)
    rise = 4.2 * 4.2 - (pixel - center.xy()).length_squared()
    if rise > 0.0 { nearest = max(nearest, center.z + rise.sqrt()) }
  }

  nearest
}

test "a capsule covers what a row of balls would, however it tilts" {
  capsule = rod(
    vec3(2.0, 7.0, 0.0),
    each(vec3(17.0, 15.0, 0.0), vec3(9.0, 3.0, 30.0), vec3(2.0, 7.0, -9.0)),
  )
  for i, nearness in raster_of([capsule]).nearness {
    pixel = vec2(F64(i % 28) + 0.5, F64(i / 28) + 0.5)
    expect F64(nearness).is_near(nearest_ball(capsule, pixel), 0.02)
  }
}

test "where two cross, the nearer one shows, whichever came first" {
  under = rod(vec3(0.0, 12.0, 0.0), vec3(24.0, 12.0, 0.0))
  over = rod(vec3(12.0, 0.0, 3.0), vec3(12.0, 24.0, 3.0))
  expect raster_of([under, over]).owners[12 * 28 + 12] == 1
  expect raster_of([over, under]).owners[12 * 28 + 12] == 0
}

test "an area stays inside the picture, and is never empty" {
  wide = rod(vec3(-50.0, 20.0, 0.0), vec3(500.0, 20.0, 0.0))
  expect Area.around([wide], vec2(100.0, 80.0)) == Area { left: 0, top: 13, width: 100, height: 14 }
  expect Area.around([], vec2(100.0, 80.0)).width == 1
}
