// The canvas, and the loop that runs the studio and draws each frame.
import browser
import shading
import ./canvas/easel { Easel }
import ./physics/turntable { Controls }
import ./picture/camera { Camera }
import ./rules/paste { Paste }
import ./rules/space { vec2 }
import ./studio { Studio }

// A hidden tab gets no frames, and the icing waits for it.
const longest_frame = 0.1

const controls = Controls {
  height: 48.0,
  squeeze: 90.0,
  turns_a_minute: 3.8,
  aim: vec2(66.0, 20.0),
  paste: Paste { color: shading.rgb(1.0, 0.66, 0.74), tip: :star },
}

fn animate(canvas: HTMLCanvasElement) {
  var easel = Easel(canvas)
  var studio = Studio(controls)
  var last_frame = await Window.next_frame()
  loop {
    now = await Window.next_frame()
    studio.advance(controls, min((now - last_frame) / 1000.0, longest_frame))
    last_frame = now
    size = vec2(F64(canvas.client_width), F64(canvas.client_height))
    camera = Camera.fitting(size * window.device_pixel_ratio, 0.0)
    easel.draw(studio.scene(camera.scaled(1.5)), camera, 1.5)
  }
}

pub view Stage() {
  <canvas role="img" aria-label="The cake" on.mount={await animate(element)}></canvas>
}
