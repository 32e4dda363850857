import ./forgery { forged, with_units_added }
import ./physics/measures { is_alike }
import ./physics/pattern
import ./physics/turntable { Controls, still }
import ./picture/camera { Camera }
import ./picture/painter
import ./picture/rope
import ./rules/paste { Paste }
import ./rules/space { vec2 }

const warm = Controls { ..still, height: 20.0, turns_a_minute: 3.0, paste: Paste { warmth: 0.8 } }

// It has a few dabs that are slumping, and a thread that's rooted to them.
fn small_cake() -> Keepsake {
  var table = Turntable(warm)
  table.advance(warm, 0.35)
  Keepsake { dials: Dials { height: 30, flavor: :violet, tip: :round }, table }
}

test "a cake is read back with its settings" {
  cake = small_cake()
  expect cake.table.piping.icing.heap.dabs.size > 3
  back = Keepsake.read(cake.written()) else panic("it was refused")
  expect back.dials == cake.dials and is_alike(back.table, cake.table)
}

// The page wrote this in the middle of a rope, before letting go could end one.
const first_layout: [u8] = embed "first_layout.cake"

test "a cake in the first layout comes back, and its thread goes on hanging from the bag" {
  Keepsake { dials, table } = Keepsake.read(first_layout) else panic("it was refused")
  expect dials == Dials { height: 20, flavor: :violet }
  tally = table.piping.icing.tally()
  expect (tally.in_bag, tally.in_air, tally.laid_down) == (299_168, 672, 160)
  var going = copy table
  going.advance(Controls { ..dials.controls(vec2(30.0, -20.0)), squeeze: 0.0 }, 0.3)
  expect going.piping.icing.thread.beads.all(bead => not bead.is_loose())
}

test "bytes that are cut short, or have any one changed, are refused" {
  written = small_cake().written()
  for at in 0..written.size {
    var changed = copy written
    changed[at] ^= 1
    expect Keepsake.read(written[..at]) is none and Keepsake.read(changed) is none
  }
}

test "a cake whose amounts add up to 300,001 is refused" {
  written = small_cake().written()
  expect Keepsake.read(with_units_added(written, 0)) is not none
  expect Keepsake.read(with_units_added(written, 1)) is none
}

test "settings that are off their sliders are refused" {
  cake = small_cake()
  written = Keepsake { ..cake, dials: Dials { height: 100, squeeze: 150, spin: 180 } }.written()
  most = each(100, 150, 180)
  at = written.find_bytes(bytes.encode(most)) else panic("the setting is in there")
  expect Keepsake.read(forged(written, at, bytes.encode(most - 5))) is not none
  expect Keepsake.read(forged(written, at, bytes.encode(most + 5))) is none
}

// If a forged cake is let in, it has to fall, slump, take more icing and be painted with no panic.
fn try_forgery(written: [u8], at: Int, replacement: [u8]) {
  Keepsake { dials, table } = Keepsake.read(forged(written, at, replacement)) else return
  var going = copy table
  for _ in 0..2 {
    pieces = rope.pieces_of(going.piping.icing, going.sway, going.angle)
    _ = painter.paint(pieces, Camera.fitting(vec2(40.0, 40.0), 0.0), going.nozzle.position)
    _ = pattern.newest_in(going.piping.icing.heap)
    going.advance(dials.controls(vec2(0.0, 0.0)), 0.05)
  }

  expect going.piping.icing.thread.beads.all(bead => bead.position.length() < 2000.0)
}

test "no figure, however wild, breaks a cake that's let in" {
  set_time_limit(5m)
  wild = bytes.encode(each(F64.nan(), 1e300, 1e9, 900.0, 1e-300, 0.0, -900.0))
  written = small_cake().written()
  for at in 0..written.size - checksum_size {
    if written[at] == wild[0] { try_forgery(written, at, wild) }
  }
}

test "nor does any other byte" (forgeries: [(u16, u8); 8]) {
  set_time_limit(5m)
  written = small_cake().written()
  for (at, byte) in forgeries {
    try_forgery(written, Int(at) % (written.size - checksum_size), [byte])
  }
}
