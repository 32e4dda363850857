// Draws the piping bag. The pen measures in millimeters from the middle of the cake.
import browser
import math
import shading { Rgb }
import ./shapes { Pen, across, css_color }
import ../physics/piping { Nozzle }
import ../picture/camera { Camera }
import ../rules/paste { Tip, batch }
import ../rules/space { mix }

const tip_length = 13.0

pub fn draw(pen: Pen, camera: Camera, nozzle: Nozzle, in_bag: Int) {
  at = (camera.project(nozzle.position).xy() - camera.center) / camera.pixels_per_mm
  pen.save()
  pen.translate(at.x, at.y)

  // From above, the bag would hide the cake, so it fades until only a ring is left.
  pen.stroke_style = "rgb(255 255 255 / {(0.9 - camera.cos * 2.0).clamp(0.0, 1.0)})"
  pen.line_width = 0.7
  pen.begin_path()
  pen.arc(0, 0, 4.5, 0, math.tau)
  pen.stroke()
  pen.global_alpha = (camera.cos * 2.0 - 0.4).clamp(0.0, 1.0)
  pen.rotate(0.1 + nozzle.position.x * 0.001)
  draw_cloth(pen, nozzle.paste.color, F64(in_bag) / F64(batch))
  draw_tip(pen, nozzle.paste.tip)
  pen.restore()
}

// The bag is twisted shut just above its icing, so it shrinks as that's used up.
fn draw_cloth(pen: Pen, color: Rgb, fullness: F64) {
  width = mix(7.0, 19.0, fullness.sqrt())
  neck = -mix(28.0, 66.0, fullness.sqrt())
  draw_ruffle(pen, neck)
  tones = [
    color.mix(shading.white, 0.25),
    color.mix(shading.white, 0.55),
    color.mix(shading.white, 0.15),
    color * 0.93,
    color.times(color) * 0.82,
  ]
  names = tones.map(css_color)
  pen.fill_style = across(pen, width, names.map(name => name[..]))
  pen.begin_path()
  pen.move_to(-5.2, 2.0 - tip_length)
  pen.line_to(-width * 0.9, neck * 0.64)
  pen.bezier_curve_to(-width * 1.15, neck * 0.86, -width * 0.5, neck * 0.94, -2.5, neck)
  pen.line_to(2.5, neck)
  pen.bezier_curve_to(width * 0.5, neck * 0.94, width * 1.15, neck * 0.86, width * 0.9, neck * 0.64)
  pen.line_to(5.2, 2.0 - tip_length)
  pen.fill()
  draw_folds(pen, width, neck)
  pen.fill_style = across(pen, 4.0, ["#d9a95a", "#f7dc9f", "#d9a95a", "#a87933"])
  pen.begin_path()
  pen.round_rect(-4, neck - 2.0, 8, 3.2, 1.4)
  pen.fill()
}

fn draw_folds(pen: Pen, width: F64, neck: F64) {
  for (side, reach) in [(-0.62, 0.4), (-0.15, 0.72), (0.3, 0.66), (0.7, 0.74)] {
    pen.fill_style = if side < -0.5 { "rgb(255 255 255 / 0.55)" } else { "rgb(70 20 30 / 0.1)" }
    pen.begin_path()
    pen.move_to(side * 3.0, neck)
    pen.quadratic_curve_to(
      side * width * 1.4 - 1.5,
      neck * 0.84,
      side * width * reach * 1.5,
      neck * reach,
    )
    pen.quadratic_curve_to(side * width * 1.4 + 1.5, neck * 0.84, side * 3.0, neck)
    pen.fill()
  }
}

fn draw_ruffle(pen: Pen, neck: F64) {
  pen.fill_style =
    across(pen, 10.0, ["#f4f7f6", "#ffffff", "#dfe8e5", "#ffffff", "#d3dfdb", "#eef3f1"])
  pen.begin_path()
  pen.move_to(-2.5, neck)
  pen.quadratic_curve_to(-4, neck - 6.0, -10, neck - 11.0)
  for x in [-3.5, 3.5, 10.0] { pen.quadratic_curve_to(x - 3.3, neck - 16.0, x, neck - 12.0) }
  pen.quadratic_curve_to(4, neck - 6.0, 2.5, neck)
  pen.fill()
}

fn draw_tip(pen: Pen, tip: Tip) {
  pen.fill_style = across(pen, 6.0, ["#8b969c", "#ffffff", "#c5ced2", "#7c878e", "#a7b1b6"])
  pen.begin_path()
  pen.move_to(6, -tip_length)
  pen.quadratic_curve_to(0, 3.0 - tip_length, -6, -tip_length)
  for tooth in 0..=6 {
    is_notch = tip is :star and tooth % 2 == 1
    pen.line_to(F64(tooth - 3), if is_notch { -0.6 } else { 1.8 - F64((tooth - 3).pow(2)) * 0.12 })
  }

  pen.fill()
}
