// The canvas, and what the pointer does on it.
import browser
import extra/gestures
import ./disk/point { Point }
import ./picture/blanket
import ./picture/scene { Scene }
import ./rules/game { Game }
import ./viewpoint

var game = Game()
var pointers = gestures.Pointers.new()
var pixels = pixels_needed()

live scene = Scene(@game, viewpoint.camera)

// The disk is never wider or taller than the window.
fn pixels_needed() -> Int {
  (width, height) = Window.size()
  (F64(min(width, height)) * window.device_pixel_ratio).to_int_clamped(300, 1800)
}

task follow_window {
  loop {
    await Window.wait_for(["resize"])
    @pixels = pixels_needed()
  }
}

task repaint {
  restart on @scene, @pixels

  await next_draw()
  canvas = document.element("canvas#board")
  blanket.paint(canvas.get_context("2d") else return, @scene)
}

// Converts from pixels on a canvas of this width.
fn disk_point(x: F64, y: F64, width: F64) -> Point {
  (Point { x, y } * (2.0 / width) - Point { x: 1.0, y: 1.0 }) * blanket.reach
}

fn follow_pointer(event: PointerEvent) {
  motion = @pointers.move(event) else return
  from = disk_point(motion.x - motion.dx, motion.y - motion.dy, event.width)
  viewpoint.drag(from, disk_point(motion.x, motion.y, event.width))
}

pub view BoardView() {
  <canvas
    id="board"
    width={@pixels}
    height={@pixels}
    role="img"
    aria-label="The blanket"
    on.pointerdown={if event.button == 0 { @pointers.press(event) }}
    on.pointermove={follow_pointer(event)}
    on.pointerup={@pointers.lift(event)}
    on.pointercancel={@pointers.cancel(event)}
  ></canvas>
}
