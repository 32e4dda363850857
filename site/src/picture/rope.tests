import shading { rgb }
import ../physics/piping { step_seconds }
import ../physics/touch { Sight }
import ../physics/turntable { Controls, Turntable, after, run, still }

// Pipes a new, blue rope on a red tower, which is poked as hard as can be. It looks after each
// step.
pub fn pipe_on_swaying_tower(height: F64, look: fn(Icing, Sway)) {
  var table = after(Controls { ..still, paste: Paste { color: rgb(1, 0, 0) } }, 3)
  controls = Controls { ..still, height, paste: Paste { color: rgb(0, 0, 1) } }
  run(edit table, Controls { ..controls, squeeze: 0.0 }, 4)
  for step in 0..720 {
    if step % 240 == 0 {
      table.poke(Sight { spot: vec2(0.0, 0.0), toward: vec3(0.0, 0.0, 1.0) }, vec2(900.0, 0.0))
    }

    table.advance(controls, step_seconds)
    look(table.piping.icing, table.sway)
  }
}

// Where the laid icing and the falling icing are drawn.
data Drawn { laid: List<Vec3>, falling: List<Vec3> }

fn drawn(icing: Icing, sway: Sway) -> Drawn {
  points = pieces_of(icing, sway, 0.0).map(piece => piece.to.position)
  Drawn { laid: points[..icing.heap.dabs.size], falling: points[icing.heap.dabs.size..] }
}

fn gap(point: Vec3, others: [Vec3]) -> F64 {
  others.map(other => (other - point).length()).min() else panic("nothing is drawn")
}

test "icing falls to where a swaying tower is seen, and doesn't jump there as it lands" {
  set_time_limit(120s)
  var last_frames: (Drawn, Drawn)? = none, widest_lean = 0.0
  pipe_on_swaying_tower(each(20.0, 45.0, 100.0), (icing, sway) => {
    (leaning, upright) = (drawn(icing, sway), drawn(icing, Sway()))
    if last_frames is some((was_leaning, was_upright)) {
      for i in was_leaning.laid.size..leaning.laid.size {
        jump = gap(leaning.laid[i], was_leaning.falling)
        expect jump < gap(upright.laid[i], was_upright.falling) * 1.25 + 1.0
        widest_lean = max(widest_lean, (leaning.laid[i] - upright.laid[i]).length())
      }
    }

    last_frames = (leaning, upright)
  })

  expect widest_lean > 10.0
}

test "a thread stays in the nozzle while its foot sways" {
  set_time_limit(120s)
  pipe_on_swaying_tower(20.0, (icing, sway) => {
    expect drawn(icing, sway).falling.last() == drawn(icing, Sway()).falling.last()
  })
}

test "a flat rope that's poked along its length isn't drawn in the cake" {
  var icing = Icing(), sway = Sway()
  for i in -20..=20 { icing.squeeze(32, Paste {}, vec3(1.5 * F64(i), 0.0, 0.0)) }
  for _ in -20..=20 { icing.land(0) }
  sway.poke(icing.heap, icing.heap.dabs[20], vec2(130.0, 50.0))
  for _ in 0..200 {
    sway.step(step_seconds)
    for point in drawn(icing, sway).laid { expect point.z > 0.0 }
  }
}
