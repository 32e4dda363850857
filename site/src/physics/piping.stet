// One step in the life of the thread: it's squeezed out, it falls and bends, and it lands.
import bytes { Bytes }
import math { tau }
import ./flow { beads_in_nozzle }
import ./grid { Grid }
import ./intact
import ./slump { Slump }
import ../rules/dab { Dab }
import ../rules/icing { Icing }
import ../rules/paste { Paste }
import ../rules/space { Vec2, Vec3, above, cake_radius, limited, turned, vec2, vec3 }
import ../rules/thread { Bead, Motion }

part piping/feeding, piping/falling, piping/touchdown

pub const step_seconds = 1.0 / 480.0
const steps_per_slump = 8

// A bead that's stretched past this length is halved.
const longest_bead = 2.6

pub data Nozzle {
  position: Vec3,
  // How fast the icing comes out, in millimeters a second.
  speed: F64,
  paste: Paste = Paste {},
}

pub type Piping {
  pub readonly icing: Icing = Icing(),
  pub readonly grid: Grid = Grid(),
  slump: Slump = Slump(),
  // How much of the next bead is out of the nozzle.
  emerged: F64 = 0.0,
  steps: Int = 0,
}
  claim every method { @icing.flows_from(old @icing) }
  claim every method except [step] { breaks_in(@icing) == breaks_in(old @icing) }
  // The nozzle never lets go of the thread, which would start a new rope without a break.
  claim if @icing.thread.beads.is_empty() { @icing.is_all_in_bag() }

pub Piping is Bytes { skip grid }

pub fn Piping.new() -> Piping { Piping {} }

// Readies one that has been read back. Returns none if the physics couldn't have left it so.
pub fn Piping.resumed(take self) -> Piping? {
  claim if result is some(piping) { identical(piping.icing, @icing) and @icing.thread.is_sound() }

  is_counting = 0.0 <= @emerged < bead_length and 0 <= @steps < Int.max_value() / 2
  if not is_counting or not intact.is_intact(@icing) or not @slump.fits(@icing.heap) { return none }
  @grid.rebuild(@icing.heap)
  self
}

// How often the thread has broken. The first rope needed no break.
spec fn breaks_in(icing: Icing) -> Int {
  if icing.is_all_in_bag() { 0 } else { icing.ropes() - 1 }
}

pub fn Piping.step(edit self, nozzle: Nozzle, is_pinching: Bool = false) {
  // The only new breaks are those that one snap finds too thin, once the beads have moved.
  claim Icing.snap.calls.size == 1
  claim before Icing.move { not Icing.snap called }
  claim before Icing.snap(stretched) { breaks_in(stretched) == breaks_in(old @icing) }
  claim every Icing.snap(snapped) returned _ { breaks_in(@icing) == breaks_in(snapped) }
  claim @icing.thread.is_sound()

  @steps += 1
  if @steps % steps_per_slump == 0 { @let_heap_slump() }
  held = @feed(nozzle, is_pinching)
  @fall(held)
  @land_what_touches()
  @icing.snap()
  @halve_long_beads()
}

fn Piping.let_heap_slump(edit self) {
  @slump.step(edit @icing, @grid, step_seconds * F64(steps_per_slump))
  @grid.rebuild(@icing.heap)
}

fn Piping.halve_long_beads(edit self) {
  claim if old @icing.thread.is_sound() { @icing.thread.is_sound() }

  for i in reverse 0..@icing.thread.beads.size - 1 {
    if @icing.thread.length(i) > longest_bead { @icing.halve(i) }
  }
}

pub fn Piping.warm(edit self, spot: Vec2, seconds: F64) -> ignorable Bool {
  slump.warm(edit @icing, spot, seconds)
}
