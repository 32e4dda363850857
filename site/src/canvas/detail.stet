// Chooses how finely to paint the icing, so that a full cake still turns smoothly on a slow device.

// These are pixels of icing across each CSS pixel.
const levels = [0.7, 0.85, 1.0, 1.25, 1.5, 2.0]

// Frames should take between these times to paint. The gap is wide enough for a step either way.
const quick = 6ms
const slow = 12ms

// It takes a run of this many frames to change the level.
const slow_run = 12
const quick_run = 120

pub type Detail { level: Int = 3, slow_frames: Int = 0, quick_frames: Int = 0 }

pub fn Detail.new() -> Detail { Detail {} }

pub fn Detail.density(self) -> F64 { levels[@level] }

pub fn Detail.record(edit self, painting_time: Duration) {
  // A blurry cake is worse than 30 frames a second.
  allowed = if @density() <= 1.0 { slow * 2 } else { slow }
  spare = if @density() < 1.0 { quick * 2 } else { quick }
  @slow_frames = if painting_time > allowed { @slow_frames + 1 } else { 0 }
  @quick_frames = if painting_time < spare { @quick_frames + 1 } else { 0 }
  if @slow_frames == slow_run { self = Detail { level: max(@level - 1, 0) } }
  if @quick_frames == quick_run { self = Detail { level: min(@level + 1, levels.size - 1) } }
}

test "it settles on the finest level that a device can keep up" {
  (milliseconds, expected) = each((2.0, 2.0), (7.0, 1.25), (20.0, 1.0), (30.0, 0.85), (200.0, 0.7))
  var detail = Detail()
  for frame in 0..1000 {
    detail.record(Duration.from_ms((milliseconds * detail.density().powi(2)).to_int_clamped()))
    expect frame < 500 or detail.density() == expected
  }
}
