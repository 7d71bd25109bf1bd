// Where the player is looking.
import ./disk/camera { Camera, Spot, corner_spot }
import ./disk/point { Point }
import ./rules/game { first_corner }
import ./rules/move { Move }

pub const home = corner_spot(first_corner)

// A glide or a coast covers about two thirds of what's left in this many milliseconds.
const glide_time = 130.0
const coast_time = 160.0

// A square this far from the middle is still large enough to work on.
const comfortable_distance = 0.7

pub var camera = Camera(home)

// Where the latest glide ends. It's worked out beforehand, so that it doesn't depend on the frames.
var destination = @camera

pub fn hold_still() {
  glide_to.stop()
  coast.stop()
}

pub fn reset() {
  hold_still()
  @camera = Camera(home)
}

pub fn drag(from: Point, to: Point) {
  hold_still()
  @camera.drag(from, to)
}

pub fn prefers_stillness() -> Bool { Window.matches_media("(prefers-reduced-motion: reduce)") }

// Lets the blanket slide on after a flick. The speed is in radii a millisecond.
pub action coast(speed: Point) {
  restart if running

  if prefers_stillness() { return }
  var way_left = speed * coast_time
  var last_frame = await Window.next_frame()
  while way_left.length() > 0.005 {
    now = await Window.next_frame()
    step = way_left * (1.0 - ((last_frame - now) / coast_time).exp())
    last_frame = now
    @camera.drag(Point {}, step)
    way_left = way_left - step
  }
}

pub fn keep_in_view(spot: Spot) { glide_to(spot, within: comfortable_distance) }

pub fn show_word(played: Move) { glide_to(Spot { square: played.middle_square() }) }

pub action glide_to(target: Spot, within: F64 = 0.0) {
  restart if running

  coast.stop()
  @destination = @camera
  _ = @destination.approach(target, 1.0, within: within)
  is_instant = prefers_stillness()
  var last_frame = await Window.next_frame()
  loop {
    now = await Window.next_frame()
    share = if is_instant { 1.0 } else { 1.0 - ((last_frame - now) / glide_time).exp() }
    last_frame = now
    if @camera.approach(target, share, within: within) { break }
  }

  @camera = @destination
}

pub fn finish_glide() {
  if glide_to.running { @camera = @destination }
  hold_still()
}
