// The canvas, and what the pointer does on it.
import browser
import extra/gestures
import ./blossom
import ./disk/point { Point }
import ./hand
import ./picture/blanket
import ./picture/motifs
import ./picture/pace { Pace }
import ./picture/scene { Scene }
import ./rules/square { Square }
import ./session
import ./viewpoint

var pointers = gestures.Pointers.new()
var flick = gestures.Flick.new()
var pace = Pace {}
var pixels = pixels_needed()
var graphics_restarts = 0

live scene =
  Scene(session.game, hand.draft, hand.yarn_in_use, viewpoint.camera, contest: session.contest)

live her_tiles = (session.contest?.moves_of(:granny) else []).flat_map(played => played.tiles)

live whose = if @her_tiles.any(tile => tile.square == hand.draft.cursor.square) {
  "Granny's "
} else {
  ""
}

live under_cursor = session.game.board.letters.get(hand.draft.cursor.square)
    .map(letter => "{@whose}{Char(letter)}")
  else "an empty square"

// The disk is never wider or taller than the window.
fn pixels_needed() -> Int {
  (width, height) = Window.size()
  (F64(min(width, height)) * window.device_pixel_ratio).to_int_clamped(300, 1800)
}

task follow_window {
  loop {
    await Window.wait_for(["resize"])
    @pixels = pixels_needed()
  }
}

task repaint {
  restart on @scene, @pixels, @graphics_restarts, blossom.openness

  await next_draw()
  pen = document.element("canvas#board").get_context("2d") else return
  if @pace.is_falling_behind(window.performance.now()) {
    blanket.paint(pen, @scene, blossom.openness, detail: :rough)
    await sleep(pace.rest)
  }

  blanket.paint(pen, @scene, blossom.openness)
  time_a_frame()
}

// The browser gives the canvas back blank.
fn paint_afresh() {
  motifs.forget_pictures()
  @graphics_restarts += 1
}

action time_a_frame() {
  skip if running

  began = await Window.next_frame()
  ended = await Window.next_frame()
  @pace.count_frame(ended - began)
}

// Converts from pixels on a canvas of this width.
fn disk_point(x: F64, y: F64, width: F64) -> Point {
  (Point { x, y } * (2.0 / width) - Point { x: 1.0, y: 1.0 }) * blanket.reach
}

// The square that's under this point of the window.
pub fn square_under(x: F64, y: F64) -> Square? {
  box = document.element("canvas#board").get_bounding_client_rect()
  viewpoint.camera.spot_at(disk_point(x - box.x, y - box.y, box.width))?.square
}

fn take_hold(event: PointerEvent) {
  if event.button != 0 { return }
  viewpoint.hold_still()
  @pointers.press(event)
  @flick = gestures.Flick.new()
}

fn follow_pointer(event: PointerEvent) {
  motion = @pointers.move(event) else return
  @flick.add(motion, event.time_stamp)
  from = disk_point(motion.x - motion.dx, motion.y - motion.dy, event.width)
  viewpoint.drag(from, disk_point(motion.x, motion.y, event.width))
}

fn let_go(event: PointerEvent) {
  if @pointers.lift(event) {
    hand.tap(square_under(event.client_x, event.client_y) else return)
  } else if @flick.speed(event.time_stamp) is some((x, y)) {
    viewpoint.coast(Point { x, y } * (2.0 / event.width))
  }
}

pub view BoardView() {
  <canvas
    id="board"
    width={@pixels}
    height={@pixels}
    tabindex="0"
    role="application"
    aria-label="The blanket. The cursor is on {@under_cursor}, in round {hand.draft.cursor.square.round()}."
    on.mount={element.on_contextrestored(_ => paint_afresh())}
    on.pointerdown={take_hold(event)}
    on.pointermove={follow_pointer(event)}
    on.pointerup={let_go(event)}
    on.pointercancel={@pointers.cancel(event)}
  ></canvas>
}
