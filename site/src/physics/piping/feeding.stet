// What the nozzle does: it feeds the thread, holds its top, and pinches it off.
part of piping

// A new bead has this many units and this length, which makes a rope about 5 mm thick.
const bead_units = 32
const bead_length = 1.5
pub const nozzle_area = F64(bead_units) / bead_length

// A straight thread that's pressed from both ends has no side to buckle to, so the hand shakes.
const tremor = 0.02

// A pinch draws the thread out this fast, in millimeters a second. It's too thin after about 5 mm.
const pinch_speed = 150.0

// This much of a rope goes slack. Any more would coil so tightly that dollops stacked into spires.
const slack_beads = 7

// A thread that breaks by itself can leave this many units hanging from the last drop.
const longest_wisp = 8

// Returns how many beads are held in this step.
fn Piping.feed(edit self, nozzle: Nozzle, is_pinching: Bool) -> Int {
  @extrude(nozzle)
  @steer(nozzle)
  if is_pinching { @pinch() } else { beads_in_nozzle }
}

fn Piping.extrude(edit self, nozzle: Nozzle) {
  if @icing.in_bag == 0 { return }
  @emerged += nozzle.speed * step_seconds
  if @emerged < bead_length { return }
  @emerged -= bead_length
  @icing.squeeze(bead_units, nozzle.paste, nozzle.position + vec3(0.0, 0.0, bead_length))
}

// Aims the beads in the nozzle at where they should be by the end of the step.
fn Piping.steer(edit self, nozzle: Nozzle) {
  count = @icing.thread.beads.size
  seconds = F64(@steps) * step_seconds
  shake = vec3((seconds * 17.0).sin(), (seconds * 23.0).cos(), 0.0) * tremor
  for age in 0..min(count, beads_in_nozzle) {
    index = count - 1 - age
    position = @icing.thread.beads[index].position
    goal = nozzle.position + shake + vec3(0.0, 0.0, bead_length * F64(1 - age) - @emerged)
    @icing.move(index, Motion { position, velocity: (goal - position) / step_seconds })
  }
}

// Pushes the bead under the nozzle down, away from the last drop. The neck between them is halved
// as it gets long, so the rope tapers to a point, and breaks there once it's too thin. If a pile is
// in the way, that waits for the bag to rise clear of it. Returns how many beads are held.
fn Piping.pinch(edit self) -> Int {
  beads = @icing.thread.beads
  neck = beads.size - beads_in_nozzle
  if neck < 1 or beads[neck].link is not :joined { return beads_in_nozzle }
  velocity = beads[neck].velocity - vec3(0.0, 0.0, pinch_speed)
  @icing.move(neck - 1, Motion { position: beads[neck - 1].position, velocity })
  beads_in_nozzle + 1
}

// Whether the nozzle is joined to the cake, or to any more icing than its last drop.
pub fn Piping.holds_rope(self) -> Bool {
  // Otherwise there's a break between the nozzle and any bead that's on the cake.
  claim result or every i, bead in @icing.thread.beads {
    if bead.link is :rooted(_) {
      any later in @icing.thread.beads[i + 1..] { later.is_loose() }
    }
  }

  beads = @icing.thread.beads
  lowest = @lowest_on_nozzle() else return false
  hanging = beads[lowest..max(beads.size - beads_in_nozzle, lowest)]
  not beads[lowest].is_loose() or hanging.sum(bead => Int(bead.units)) > longest_wisp
}

// The tip of the rope that has just come off the nozzle goes slack.
pub fn Piping.slacken(edit self) {
  end = @lowest_on_nozzle() else return
  for index in max(end - slack_beads, 0)..end { @icing.slacken(index) }
}

// The lowest bead of the piece that the nozzle holds.
fn Piping.lowest_on_nozzle(self) -> Int? {
  @icing.thread.beads.find_last_where(bead => bead.link is not :joined)
}
