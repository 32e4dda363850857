// Helpers for drawing on the canvas.
import browser
import math { tau }
import shading { Rgb }
import ../rules/space { Vec2 }

pub type Pen = CanvasRenderingContext2D

pub fn css_color(color: Rgb) -> Text {
  "rgb({(color.r * 255).round()} {(color.g * 255).round()} {(color.b * 255).round()})"
}

// Spreads some colors evenly from left to right, across something round.
pub fn across(pen: Pen, radius: F64, colors: [Str]) -> CanvasGradient {
  gradient = pen.create_linear_gradient(-radius, 0, radius, 0)
  for i, color in colors {
    gradient.add_color_stop(F64(i) / F64(colors.size - 1), color)
  }

  gradient
}

pub fn fill_oval(pen: Pen, center: Vec2, radius: F64, squash: F64) {
  pen.begin_path()
  pen.ellipse(center.x, center.y, radius, radius * squash, 0, 0, tau)
  pen.fill()
}

// Fills an oval that starts to fade at `core`, a share of its radius. `rgb` is as in "255 0 0".
pub fn fill_glow(pen: Pen, center: Vec2, size: Vec2, rgb: Str, opacity: F64, core: F64 = 0.0) {
  pen.save()
  pen.transform(size.x, 0, 0, size.y, center.x, center.y)
  gradient = pen.create_radial_gradient(0, 0, core, 0, 0, 1)
  for i, share in [1.0, 0.84, 0.5, 0.16, 0.0] {
    gradient.add_color_stop(F64(i) / 4.0, "rgb({rgb} / {opacity * share})")
  }

  pen.fill_style = gradient
  pen.fill_rect(-1, -1, 2, 2)
  pen.restore()
}
