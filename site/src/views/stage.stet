// The canvas, and the loop that runs the studio and draws each frame.
import browser
import ./gestures
import ../canvas/detail { Detail }
import ../canvas/easel { Easel }
import ../rules/space { vec2 }
import ../session
import ../studio { Studio }

// A hidden tab gets no frames, and the icing waits for it.
const longest_frame = 0.1

fn animate(canvas: HTMLCanvasElement) {
  var easel = Easel(canvas)
  var fineness = Detail()
  var studio = Studio(session.decorator.controls())
  await session.open(edit studio)
  var last_frame = await Window.next_frame()
  loop {
    now = match await next_cue() {
      :frame(time) => time
      // These don't wait for a frame, so the next press finds the buttons and the bag up to date.
      :orders => {
        session.carry_out_orders(edit studio)
        continue
      }
      // A tab that's been hidden may never get another frame, so this is its last chance to save.
      :hidden_or_shown => {
        session.keep(studio)
        continue
      }
    }

    session.advance(edit studio, min((now - last_frame) / 1000.0, longest_frame))
    last_frame = now
    size = vec2(F64(canvas.client_width), F64(canvas.client_height))
    ratio = min(window.device_pixel_ratio, 2.0)
    camera = session.camera_for((size * ratio).map(pixels => max(pixels.round(), 1.0)))
    started = Clock.monotonic()
    scale = fineness.density() / ratio
    easel.draw(studio.scene(camera.scaled(scale)), camera, scale)
    fineness.record(Clock.monotonic() - started)
    if session.torch is some(sight) { easel.draw_torch(sight.spot, camera) }
  }
}

type Cue = frame(time: F64) | orders | hidden_or_shown

fn next_cue() -> Cue {
  await race(
    () => Cue.frame(await Window.next_frame()),
    () => {
      await until session.has_orders
      Cue.orders
    },
    () => {
      await Window.wait_for(["visibilitychange"])
      Cue.hidden_or_shown
    },
  )
}

pub view Stage() {
  <canvas
    role="application"
    aria-label="The cake. The arrow keys move the bag, and the space bar presses."
    tabindex="0"
    on.mount={await animate(element)}
    on.pointerdown={gestures.pointer_down(event)}
    on.pointermove={gestures.pointer_move(event)}
    on.pointerup={gestures.pointer_up(event)}
    on.pointercancel={gestures.pointer_up(event)}
    on.keydown={gestures.key_down(event)}
    on.keyup={gestures.key_up(event)}
    on.blur={gestures.end()}
  ></canvas>
}
