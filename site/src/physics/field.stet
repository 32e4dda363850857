// A coarse, blurred grid of numbers, such as the depth of the icing or of a shadow.
import ../rules/space { Vec2, within }

pub type Field { pub readonly width: Int, pub readonly height: Int, pub readonly values: List<F64> }

// Each cell's value ends up spread over about `passes` cells to every side.
pub fn Field.blurred(width: Int, height: Int, passes: Int, value_at: fn(Int, Int) -> F64) -> Field {
  require width >= 2, height >= 2

  var values = List.filled(width * height, 0.0)
  for row in 0..height {
    for column in 0..width { values[row * width + column] = value_at(column, row) }
  }

  for _ in 0..passes {
    for row in 0..height { blur_line(edit values, row * width, 1, width) }
    for column in 0..width { blur_line(edit values, column, width, height) }
  }

  Field { width, height, values }
}

fn blur_line(edit values: [F64], first: Int, stride: Int, count: Int) {
  var before = values[first]
  for i in 0..count - 1 {
    at = first + i * stride
    here = values[at]
    values[at] = (before + here + values[at + stride]) * (1.0 / 3.0)
    before = here
  }
}

// Blends the four cells around a point. One that's outside gets the value at the edge.
pub inline fn Field.at(self, point: Vec2) -> F64 {
  x = within(point.x, F64(@width) - 1.001)
  y = within(point.y, F64(@height) - 1.001)
  (column, row) = (x.to_int_clamped(), y.to_int_clamped())
  at = row * @width + column
  upper = space.mix(@values[at], @values[at + 1], x - F64(column))
  lower = space.mix(@values[at + @width], @values[at + @width + 1], x - F64(column))
  space.mix(upper, lower, y - F64(row))
}

test "one pass shares a cell equally with its eight neighbors" {
  field = Field.blurred(7, 7, 1, (column, row) => if (column, row) == (3, 3) { 9.0 } else { 0.0 })
  expect field.at(space.vec2(2.0, 4.0)).is_near(1.0, 1e-9)
  expect field.at(space.vec2(1.5, 3.0)).is_near(0.5, 1e-9)
  expect field.at(space.vec2(-8.0, 99.0)) == 0.0
}
