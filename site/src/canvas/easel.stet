// Puts the stand, the icing and the bag together on the page's canvas.
import browser
import math { tau }
import ./bag
import ./shapes { Pen }
import ./stand
import ../picture/camera { Camera }
import ../picture/painter { Layer }
import ../rules/space { Vec2, cake_radius, vec2 }
import ../studio { Scene }

const wall_color = "#a9d3c9"

// The pens other than the first are for canvases that aren't on the page.
pub type Easel { pen: Pen, backdrop: Pen, shadow: Pen, icing: Pen, backdrop_camera: Camera? = none }

pub fn Easel.new(canvas: HTMLCanvasElement) -> Easel {
  Easel { pen: pen_of(canvas), backdrop: spare_pen(), shadow: spare_pen(), icing: spare_pen() }
}

fn pen_of(canvas: HTMLCanvasElement) -> Pen {
  canvas.get_context("2d") else panic("a new canvas has a 2D context")
}

fn spare_pen() -> Pen { pen_of(document.create_element("canvas")) }

// The scene's icing was painted with `detail` pixels across each of the canvas's.
pub fn Easel.draw(edit self, scene: Scene, camera: Camera, detail: F64) {
  if @backdrop_camera != camera { @resize(camera) }
  if @is_backdrop_blank() { @draw_backdrop(camera) }
  @pen.reset_transform()
  @pen.draw_image(@backdrop.canvas, 0, 0)
  use_millimeters(@pen, camera)
  stand.draw_turning_parts(@pen, camera, scene.angle)
  @draw_shadow(scene.painting.shadow, camera)
  @draw_icing(scene.painting.icing, detail)
  bag.draw(@pen, camera, scene.nozzle, scene.in_bag)
  if scene.painting.foreground is some(layer) { @draw_icing(layer, detail) }
}

pub fn Easel.draw_torch(self, spot: Vec2, camera: Camera) {
  shapes.fill_glow(@pen, vec2(spot.x, -spot.y * camera.sin), vec2(24.0, 24.0), "255 176 72", 0.5)
}

fn Easel.resize(edit self, camera: Camera) {
  for pen in [@pen, @backdrop] {
    pen.canvas.width = camera.size.x
    pen.canvas.height = camera.size.y
  }

  @backdrop_camera = camera
}

// A canvas is wiped when it's resized, and when the browser's graphics restart. Either also resets
// its pen, which `draw_backdrop` leaves measuring in millimeters.
fn Easel.is_backdrop_blank(self) -> Bool { @backdrop.get_transform().is_identity }

// The backdrop's gradients are slow to fill, so it's only drawn when it has been wiped.
fn Easel.draw_backdrop(self, camera: Camera) {
  @backdrop.fill_style = wall_color
  @backdrop.fill_rect(0, 0, camera.size.x, camera.size.y)
  use_millimeters(@backdrop, camera)
  stand.draw_still_parts(@backdrop, camera)
}

fn use_millimeters(pen: Pen, camera: Camera) {
  pen.reset_transform()
  pen.translate(camera.center.x, camera.center.y)
  pen.scale(camera.pixels_per_mm, camera.pixels_per_mm)
}

fn Easel.draw_shadow(self, layer: Layer, camera: Camera) {
  load(@shadow, layer)
  @pen.save()
  @pen.scale(cake_radius, cake_radius * camera.sin)
  @pen.begin_path()
  @pen.arc(0, 0, 1, 0, tau)
  @pen.clip()
  @pen.draw_image(@shadow.canvas, 0, 0, layer.area.width, layer.area.height, -1, -1, 2, 2)
  @pen.restore()
}

fn Easel.draw_icing(self, layer: Layer, detail: F64) {
  area = layer.area
  load(@icing, layer)
  @pen.save()
  @pen.reset_transform()
  @pen.scale(1.0 / detail, 1.0 / detail)
  @pen.translate(area.left, area.top)
  @pen.draw_image(@icing.canvas, 0, 0, area.width, area.height, 0, 0, area.width, area.height)
  @pen.restore()
}

// Copies a layer to the corner of a spare canvas. Resizing one is slow, so it only ever grows.
fn load(spare: Pen, layer: Layer) {
  (width, height) = (layer.area.width, layer.area.height)
  if spare.canvas.width < width { spare.canvas.width = width + 128 }
  if spare.canvas.height < height { spare.canvas.height = height + 128 }

  // Scaling reads a pixel past the edge, where an earlier layer may have left something.
  spare.clear_rect(0, 0, width + 2, height + 2)
  spare.put_image_data(ImageData(Uint8ClampedArray(Uint32Array(layer.pixels).buffer), width), 0, 0)
}
