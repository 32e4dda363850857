// Draws the stand and the bare cake. The pen measures in millimeters from the middle of the cake.
import browser
import math { pi, tau }
import shading
import ./shapes { Pen, across, fill_glow, fill_oval }
import ../picture/camera { Camera }
import ../rules/space { Vec2, cake_radius, vec2 }

// How far each part is below the top of the cake.
const plate_depth = 36.0
const counter_depth = 94.0

const plate_radius = 107.0
const drip_count = 34
const pearl_count = 72

const china = ["#e6efec", "#ffffff", "#eef3f1", "#d0deda", "#b4c8c3"]
const buttercream = ["#f3dfc6", "#fff3df", "#fae7cd", "#e9cdad", "#cfac8b"]
const ganache = ["#47261c", "#61382a", "#4c291f", "#3a1e17", "#2c1612"]

// Draws the parts that look the same however the cake has turned.
pub fn draw_still_parts(pen: Pen, camera: Camera) {
  fill_glow(pen, vec2(-40.0, -50.0), vec2(260.0, 220.0), "244 255 248", 0.6)
  draw_pedestal(pen, camera)
  pen.fill_style = across(pen, plate_radius, china)
  fill_drum(pen, camera, plate_radius, plate_depth, plate_depth + 5.0)
  plate = vec2(0.0, plate_depth * camera.cos)
  pen.fill_style = "#fbfdfc"
  fill_oval(pen, plate, plate_radius, camera.sin)
  fill_glow(
    pen,
    plate + vec2(2.0, 0.0),
    vec2(1.0, camera.sin) * 105.0,
    "70 70 70",
    0.45,
    core: 0.85,
  )
  pen.fill_style = across(pen, cake_radius, buttercream)
  fill_drum(pen, camera, cake_radius, 0.0, plate_depth)
  draw_top(pen, camera)
}

pub fn draw_turning_parts(pen: Pen, camera: Camera, angle: F64) {
  pen.save()

  // The top of the cake hides whatever is behind it.
  pen.begin_path()
  pen.rect(-plate_radius, -plate_radius, 2.0 * plate_radius, 2.0 * plate_radius)
  pen.ellipse(0, 0, cake_radius, cake_radius * camera.sin, 0, 0, tau)
  pen.clip(:evenodd)
  draw_pearls(pen, camera, angle)
  draw_drips(pen, camera, angle)
  pen.restore()
}

fn draw_pedestal(pen: Pen, camera: Camera) {
  foot = vec2(0.0, counter_depth * camera.cos)
  oval = vec2(1.0, camera.sin)
  fill_glow(pen, foot + vec2(24.0, -12.0), oval * 135.0, "30 78 74", 0.36, core: 0.5)
  fill_glow(pen, foot + vec2(2.0, 1.0), oval * 66.0, "30 78 74", 0.5, core: 0.75)
  pen.fill_style = across(pen, 58.0, china)
  fill_drum(pen, camera, 58.0, counter_depth - 5.0, counter_depth)
  pen.fill_style = "#e9f1ee"
  fill_oval(pen, foot - vec2(0.0, 5.0 * camera.cos), 58.0, camera.sin)
  fill_glow(pen, foot - vec2(-4.0, 9.0), oval * 68.0, "30 78 74", 0.45, core: 0.6)
}

fn draw_top(pen: Pen, camera: Camera) {
  pen.fill_style = across(pen, cake_radius, ["#8d5c47", "#7d4d3a", "#5a3326", "#40221a"])
  fill_oval(pen, Vec2.zero(), cake_radius + 0.3, camera.sin)
  pen.fill_style = across(pen, cake_radius, ["#633a2b", "#583124", "#48271d"])
  fill_oval(pen, vec2(0.0, -0.5 * camera.cos), cake_radius - 1.2, camera.sin)
  fill_glow(
    pen,
    vec2(-24.0, -24.0 * camera.sin),
    vec2(62.0, 52.0 * camera.sin),
    "255 214 186",
    0.17,
  )
}

// Fills the outline of an upright cylinder, between two depths.
fn fill_drum(pen: Pen, camera: Camera, radius: F64, top: F64, bottom: F64) {
  pen.begin_path()
  pen.ellipse(0, top * camera.cos, radius, radius * camera.sin, 0, pi, tau)
  pen.ellipse(0, bottom * camera.cos, radius, radius * camera.sin, 0, 0, pi)
  pen.fill()
}

fn on_side(camera: Camera, radius: F64, bearing: F64, depth: F64) -> Vec2 {
  vec2(radius * bearing.cos(), depth * camera.cos - radius * bearing.sin() * camera.sin)
}

fn draw_drips(pen: Pen, camera: Camera, angle: F64) {
  points = drip_count * 12
  spacing = tau / F64(points)
  first = ((pi - angle) / spacing).ceil().to_int_clamped()
  pen.begin_path()
  pen.move_to(-cake_radius - 0.3, 0)
  for i in first..first + points / 2 {
    edge =
      on_side(camera, cake_radius + 0.3, F64(i) * spacing + angle, drip_depth(i.floor_mod(points)))
    pen.line_to(edge.x, edge.y)
  }

  pen.line_to(cake_radius + 0.3, 0)
  pen.fill_style = across(pen, cake_radius, ganache)
  pen.fill()
}

// The ganache's edge has twelve points for each drip: six for an arch, and six for a round tip.
fn drip_depth(point: Int) -> F64 {
  roundness = 4.0 * (1.0 - ((F64(point % 6) - 2.5) / 2.8).powi(2)).sqrt()
  length = F64(shading.random(point / 12)) * 13.0
  if point % 12 < 6 { 8.5 - roundness } else { 8.5 + length + roundness }
}

fn draw_pearls(pen: Pen, camera: Camera, angle: F64) {
  for i in 0..pearl_count {
    bearing = angle + tau * F64(i) / F64(pearl_count)
    center = on_side(camera, cake_radius + 2.4, bearing, plate_depth - 2.4)
    is_behind_cake = bearing.sin() > 0.2 and center.y > 0.0
    if is_behind_cake { continue }
    pen.fill_style = "#c8964a"
    fill_oval(pen, center, 2.5, 1.0)
    pen.fill_style = "#ecc47a"
    fill_oval(pen, center - vec2(0.35, 0.4), 1.85, 1.0)
    pen.fill_style = "#fff6dc"
    fill_oval(pen, center - vec2(0.8, 0.9), 0.65, 1.0)
  }
}
