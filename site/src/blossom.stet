// The flowers of the latest move open slowly.
import ./viewpoint { prefers_stillness }

const opening_time = 1100.0

// How far they've opened, from 0 to 1.
pub var openness = 1.0

pub action open() {
  restart if running

  if prefers_stillness() { return }
  @openness = 0.0
  began = await Window.next_frame()
  while @openness < 1.0 {
    now = await Window.next_frame()
    @openness = 1.0 - max(1.0 - (now - began) / opening_time, 0.0).powi(3)
  }
}
