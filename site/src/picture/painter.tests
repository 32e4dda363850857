import shading { Rgb, rgb }
import ../physics/slump { coils }
import ../physics/sway { Sway }
import ../rules/icing { Icing }
import ../rules/paste { Paste }
import ../rules/space { Vec2, above, vec2 }

// This looks straight down, with two pixels to a millimeter.
const overhead = Camera {
  size: vec2(448.0, 448.0),
  center: vec2(224.0, 224.0),
  pixels_per_mm: 2.0,
  cos: 0.0,
  sin: 1.0,
}

fn lay_line(edit icing: Icing, from: Vec2, step: Vec2, color: Rgb) {
  for i in 0..20 {
    icing.squeeze(32, Paste { color }, above(from + step * F64(i), 0.0))
  }

  for _ in 0..20 { icing.land(0) }
}

// A red line along y = 20, and then a blue one that crosses it at x = 40.
fn crossed_lines(angle: F64) -> Painting {
  var icing = Icing()
  lay_line(edit icing, vec2(25.0, 20.0), vec2(1.5, 0.0), rgb(1, 0, 0))
  lay_line(edit icing, vec2(40.0, 5.0), vec2(0.0, 1.5), rgb(0, 0, 1))
  paint(rope.pieces_of(icing, Sway(), angle), overhead, vec3(0.0, 0.0, 50.0))
}

fn pixel_at(layer: Layer, x: Int, y: Int) -> List<u8> {
  Area { left, top, width, height } = layer.area
  if not (left <= x < left + width and top <= y < top + height) { return [0, 0, 0, 0] }
  pixel = layer.pixels[(y - top) * width + x - left]
  [0, 8, 16, 24].map(shift => u8.wrap(pixel >> shift))
}

fn seen_at(painting: Painting, x: Int, y: Int) -> Text {
  pixel = pixel_at(painting.icing, 224 + 2 * x, 224 - 2 * y)
  if pixel[3] == 0 { "cake" } else if pixel[0] > pixel[2] { "red" } else { "blue" }
}

test "the later rope is drawn over the earlier one" {
  painting = crossed_lines(0.0)
  expect seen_at(painting, 30, 20) == "red" and seen_at(painting, 40, 20) == "blue"
  expect seen_at(painting, 30, 26) == "cake" and seen_at(painting, 30, -20) == "cake"
}

test "the icing turns with the cake" {
  painting = crossed_lines(90.0.to_radians())
  expect seen_at(painting, -20, 30) == "red" and seen_at(painting, 30, 20) == "cake"
}

test "a rope's shadow falls on the side that's away from the window" {
  shadow = crossed_lines(0.0).shadow
  expect pixel_at(shadow, 92 + 31, 92 - 23)[3] > 60
  expect pixel_at(shadow, 92 + 31, 92 - 16)[3] < 10
}

test "a tower is in front of a bag that's behind it, and not of one that's nearer" {
  pieces = rope.pieces_of(coils([0.0; 16]), Sway(), 0.0)
  from_front = Camera.fitting(vec2(448.0, 448.0), 0.0)
  expect paint(pieces, from_front, vec3(0.0, 30.0, 20.0)).foreground is not none
  expect paint(pieces, from_front, vec3(0.0, -30.0, 20.0)).foreground is none
}
