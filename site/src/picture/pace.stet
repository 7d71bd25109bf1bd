// Notices when a device can't paint every stitch as fast as the blanket moves.

// After this long with no change, the blanket is at rest.
pub const rest = 200ms

const slow_frame_ms = 45.0

// From this many more slow frames than quick ones, the device is taken to be slow.
const patience = 8

pub data Pace { last_change: F64? = none, slow_frames: Int = 0 }

fn Pace.is_slow(self) -> Bool { @slow_frames >= patience }

pub fn Pace.count_frame(edit self, milliseconds: F64) {
  // Rough frames are quick, so they mustn't count in the device's favor.
  if @is_slow() { return }
  @slow_frames = if milliseconds > slow_frame_ms {
    @slow_frames + 1
  } else {
    max(@slow_frames - 1, 0)
  }
}

// Call this at each change of the picture, with the time in milliseconds.
pub fn Pace.is_falling_behind(edit self, now: F64) -> Bool {
  before = replace(edit @last_change, now) else return false
  @is_slow() and now - before < F64(rest.ms())
}

test "only a slow device gets rough pictures, and only while the blanket moves" {
  var quick = Pace {}, slow = Pace {}
  for frame in 0..30 {
    expect not quick.is_falling_behind(F64(frame) * 80.0)
    expect slow.is_falling_behind(F64(frame) * 80.0) == (frame >= 8)
    quick.count_frame(if frame % 3 == 0 { 80.0 } else { 33.0 })
    slow.count_frame(if frame < 8 { 80.0 } else { 16.0 })
  }

  expect not slow.is_falling_behind(9000.0)
}
