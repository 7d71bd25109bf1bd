// Where the player is looking.
import ./disk/camera { Camera, Spot, corner_spot }
import ./disk/point { Point }
import ./rules/game { first_corner }

pub const home = corner_spot(first_corner)

// A glide covers about two thirds of what's left in this many milliseconds.
const glide_time = 130.0

// A square this far from the middle is still large enough to work on.
const comfortable_distance = 0.7

pub var camera = Camera(home)

pub fn reset() {
  glide_to.stop()
  @camera = Camera(home)
}

pub fn drag(from: Point, to: Point) {
  glide_to.stop()
  @camera.drag(from, to)
}

pub fn keep_in_view(spot: Spot) { glide_to(spot, within: comfortable_distance) }

pub action glide_to(target: Spot, within: F64 = 0.0) {
  restart if running

  is_instant = Window.matches_media("(prefers-reduced-motion: reduce)")
  var last_frame = await Window.next_frame()
  loop {
    now = await Window.next_frame()
    share = if is_instant { 1.0 } else { 1.0 - ((last_frame - now) / glide_time).exp() }
    last_frame = now
    if @camera.approach(target, share, within: within) { return }
  }
}
