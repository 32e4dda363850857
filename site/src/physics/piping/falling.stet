// How the beads move through the air, and slide down the sides of piles.
part of piping

// No bead moves by much more than its own length in a step.
const top_speed = 900.0

// A bead can hop up a step of this height. Anything taller is a wall, and pushes it away a little
// in each step. If it landed against a wall, it would have to go on top.
const highest_step = 5.0
const wall_gap = 0.5
const wall_push = 0.15

// A bead stays this close to the middle, so that it lands within the rim however wide it gets.
const bead_range = cake_radius - thread.widest_radius

// The last `held` beads go where the nozzle has sent them.
fn Piping.fall(edit self, held: Int) {
  dabs = @icing.dabs_to_come()
  velocities = flow.velocities(@icing.thread, step_seconds, held: held)
  for i, velocity in velocities { @carry(i, dabs[i], velocity) }
}

// Moves a bead. One that meets the side of a pile, or the rim of the cake, slides down it.
fn Piping.carry(edit self, index: Int, dab: Dab, wanted: Vec3) {
  from = @icing.thread.beads[index].position
  var to = from + wanted * step_seconds
  if index < @icing.thread.beads.size - beads_in_nozzle {
    to = from.mix(to, min(1.0, top_speed / wanted.length()))
    spot = match @out_of_wall(Dab { ..dab, spot: to.xy(), radius: dab.radius + wall_gap }) {
      some(away) => from.xy() + away * wall_push
      none => to.xy()
    }

    to = above(limited(spot, bead_range), to.z)
  }

  @icing.move(index, Motion { position: to, velocity: (to - from) / step_seconds })
}

// The way out of the pile that a dab is in the side of, if it's in one.
fn Piping.out_of_wall(self, dab: Dab) -> Vec2? {
  @grid.way_out(@icing.heap, Dab { ..dab, top: dab.top + highest_step })
}
