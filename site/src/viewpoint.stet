// Where the player is looking.
import ./disk/camera { Camera, Spot, corner_spot }
import ./disk/point { Point }
import ./rules/game { first_corner }

pub const home = corner_spot(first_corner)

// A glide covers about two thirds of what's left in this many milliseconds.
const glide_time = 130.0

pub var camera = Camera(home)

pub fn drag(from: Point, to: Point) {
  glide_to.stop()
  @camera.drag(from, to)
}

pub action glide_to(target: Spot) {
  restart if running

  is_instant = Window.matches_media("(prefers-reduced-motion: reduce)")
  var last_frame = await Window.next_frame()
  loop {
    now = await Window.next_frame()
    share = if is_instant { 1.0 } else { 1.0 - ((last_frame - now) / glide_time).exp() }
    last_frame = now
    if @camera.approach(target, share) { return }
  }
}
