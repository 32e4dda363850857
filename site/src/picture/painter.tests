import shading { Rgb, rgb }
import ./rope { pipe_on_swaying_tower }
import ../physics/slump { coils }
import ../physics/sway { Sway }
import ../rules/icing { Icing }
import ../rules/paste { Paste }
import ../rules/space { Vec2, above, vec2 }

// This looks straight down, with two pixels to a millimeter.
const overhead = Camera {
  size: vec2(448.0, 448.0),
  center: vec2(224.0, 224.0),
  pixels_per_mm: 2.0,
  cos: 0.0,
  sin: 1.0,
}

fn lay_line(edit icing: Icing, from: Vec2, step: Vec2, color: Rgb) {
  for i in 0..20 {
    icing.squeeze(32, Paste { color }, above(from + step * F64(i), 0.0))
  }

  for _ in 0..20 { icing.land(0) }
}

// A red line along y = 20, and then a blue one that crosses it at x = 40.
fn crossed_lines(angle: F64) -> Painting {
  var icing = Icing()
  lay_line(edit icing, vec2(25.0, 20.0), vec2(1.5, 0.0), rgb(1, 0, 0))
  lay_line(edit icing, vec2(40.0, 5.0), vec2(0.0, 1.5), rgb(0, 0, 1))
  paint(rope.pieces_of(icing, Sway(), angle), overhead, vec3(0.0, 0.0, 50.0))
}

fn pixel_at(layer: Layer, x: Int, y: Int) -> List<u8> {
  Area { left, top, width, height } = layer.area
  if not (left <= x < left + width and top <= y < top + height) { return [0, 0, 0, 0] }
  pixel = layer.pixels[(y - top) * width + x - left]
  [0, 8, 16, 24].map(shift => u8.wrap(pixel >> shift))
}

fn seen_at(painting: Painting, x: Int, y: Int) -> Text {
  pixel = pixel_at(painting.icing, 224 + 2 * x, 224 - 2 * y)
  if pixel[3] == 0 { "cake" } else if pixel[0] > pixel[2] { "red" } else { "blue" }
}

test "the later rope is drawn over the earlier one" {
  painting = crossed_lines(0.0)
  expect seen_at(painting, 30, 20) == "red" and seen_at(painting, 40, 20) == "blue"
  expect seen_at(painting, 30, 26) == "cake" and seen_at(painting, 30, -20) == "cake"
}

test "the icing turns with the cake" {
  painting = crossed_lines(90.0.to_radians())
  expect seen_at(painting, -20, 30) == "red" and seen_at(painting, 30, 20) == "cake"
}

test "a rope's shadow falls on the side that's away from the window" {
  shadow = crossed_lines(0.0).shadow
  expect pixel_at(shadow, 92 + 31, 92 - 23)[3] > 60
  expect pixel_at(shadow, 92 + 31, 92 - 16)[3] < 10
}

test "a tower is in front of a bag that's behind it, and not of one that's nearer" {
  pieces = rope.pieces_of(coils([0.0; 16]), Sway(), 0.0)
  from_front = Camera.fitting(vec2(448.0, 448.0), 0.0)
  expect paint(pieces, from_front, vec3(0.0, 30.0, 20.0)).foreground is not none
  expect paint(pieces, from_front, vec3(0.0, -30.0, 20.0)).foreground is none
}

test "icing that lands on a swaying tower is seen on top of it" {
  set_time_limit(120s)
  var laid = 0, tower_size = 0, tower_top = 0.0, over_tower = 0
  pipe_on_swaying_tower(each(20.0, 45.0), (icing, sway) => {
    dabs = icing.heap.dabs
    if laid == 0 {
      (tower_size, tower_top) = (dabs.size, dabs.map(dab => F64(dab.top)).max() else 0.0)
    }

    newest = dabs[dabs.size - 1]
    has_landed = dabs.size > laid and newest.top > tower_top - 5.0 and newest.paste.color.b > 0.9
    laid = dabs.size
    if not has_landed { return }

    pieces = rope.pieces_of(icing, sway, 0.0)
    point = pieces[laid - 1].to.position
    (x, y) = (point.x.round().to_int_clamped(), point.y.round().to_int_clamped())
    expect seen_at(paint(pieces[..laid], overhead, point), x, y) == "blue"
    is_leaning = (point.xy() - newest.spot).length() > 6.0
    if is_leaning and seen_at(paint(pieces[..tower_size], overhead, point), x, y) == "red" {
      over_tower += 1
    }
  })

  // That many landed over the tower itself, while it was leaning by more than a rope's width.
  expect over_tower >= 5
}
