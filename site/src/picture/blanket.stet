// Paints a scene as a crocheted blanket.
import browser
import math { tau }
import ../disk/frame { Frame, on_square, turn }
import ../disk/point { Point }
import ../rules/scoring { Bead }
import ./patterns
import ./scene { Patch, Scene }
import ./shapes {
  Pen, fill, stitch, stroke, trace_circle, trace_line, trace_ring, trace_square, write,
}
import ./yarn { Color, hsl }

// How far the canvas reaches from the middle, in radii of the disk. The edging takes up the rest.
pub const reach = 1.055

const ink = hsl(285, 30, 16)
const cream = hsl(44, 70, 93)
const seam = hsl(18, 20, 38)
const gold = hsl(43, 88, 58)
const pearl = hsl(205, 55, 88)

const shell_count = 60

// Smaller squares get less detail, and the smallest are plain patches of color. In a rough picture,
// they all are.
pub table Detail | clusters_from: F64 | stitches_from: F64 {
  fine           | 0.22               | 0.1
  rough          | 2.0                | 2.0
}

const least_scale_for_labels = 0.1

pub fn paint(pen: Pen, scene: Scene, openness: F64, detail: Detail = :fine) {
  half = F64(pen.canvas.width) / 2.0
  pen.set_transform(half / reach, 0, 0, half / reach, half, half)
  pen.clear_rect(-reach, -reach, 2.0 * reach, 2.0 * reach)
  shapes.prepare(pen)

  paint_edging(pen, scene.edging)
  paint_backing(pen)
  for patch in scene.patches { paint_patch(pen, patch, detail) }
  for frame in scene.lane { paint_lane(pen, frame) }
  for patch in scene.patches { paint_face(pen, patch) }
  for link in scene.links { stitch(pen, link, patterns.link, cream) }
  if scene.lane.first() is some(cursor) { paint_cursor(pen, cursor) }
  for bud in scene.buds { stitch(pen, bud, patterns.bud, scene.bud_color) }
  for flower in scene.flowers {
    pattern = patterns.flower(if flower.is_new { openness } else { 1.0 })
    stitch(pen, flower.frame, pattern, flower.color)
  }
}

fn paint_edging(pen: Pen, colors: [Color]) {
  for at in 0..shell_count {
    stitch(pen, turn(tau * F64(at) / F64(shell_count)), patterns.shell, colors[at % colors.size])
  }
}

// The backing shows in the seams. At the rim it stands in for the squares that are too small to
// draw.
fn paint_backing(pen: Pen) {
  trace_circle(pen, Point {}, 0.993)
  fill(pen, seam)
  stroke(pen, seam.lighter(26), 0.014)
}

fn paint_patch(pen: Pen, patch: Patch, detail: Detail) {
  (frame, color) = (patch.frame, patch.color)
  trace_square(pen, frame)
  if frame.scale() >= detail.clusters_from {
    fill(pen, color.lighter(-24))
    stitch(pen, frame, patterns.outer_round, color)
    if patch.face is :blank | :bead(_) { stitch(pen, frame, patterns.inner_rounds, color) }
    stitch(pen, frame, patterns.border, color)
  } else if frame.scale() >= detail.stitches_from {
    fill(pen, color.lighter(-10))
    stitch(pen, frame, patterns.distant_square, color)
  } else {
    fill(pen, color.lighter(-7))
  }
}

fn paint_face(pen: Pen, patch: Patch) {
  match patch.face {
    :blank => {}
    :bead(bead) => paint_bead(pen, patch.frame, bead)
    :stitched(letter) => paint_letter(pen, patch, letter, cream)
    :grannys(letter) => paint_grannys_letter(pen, patch.frame, letter)
    :pinned(letter) => paint_letter(pen, patch, letter, gold.lighter(18))
  }
}

fn paint_letter(pen: Pen, patch: Patch, letter: u8, ground: Color) {
  frame = patch.frame
  stitch(pen, frame, patterns.halo, patch.color.lighter(17))
  stitch(pen, frame, patterns.medallion, ground)
  trace_ring(pen, frame, 0.115)
  fill(pen, ground)
  write_letter(pen, frame, letter, ink)
}

// Hers are pale on a dark diamond, where yours are dark on a pale round.
fn paint_grannys_letter(pen: Pen, frame: Frame, letter: u8) {
  trace_line(pen, frame, patterns.diamond)
  pen.close_path()
  fill(pen, ink)
  stitch(pen, frame, patterns.diamond_edge, cream)
  write_letter(pen, frame, letter, cream)
}

fn write_letter(pen: Pen, frame: Frame, letter: u8, color: Color) {
  middle = frame.middle() * (1.0 - 0.013 * frame.scale())
  write(pen, "{Char(letter)}", middle, 0.18 * frame.scale(), color)
}

// A running stitch shows where the word will go.
fn paint_lane(pen: Pen, frame: Frame) {
  for x in [0.35, 0.7, 1.02, 1.29, 1.5] {
    trace_line(pen, frame, [on_square(x, 0.0), on_square(x + 0.2 - x * 0.08, 0.0)])
    stroke(pen, ink, 0.011 * frame.scale())
  }
}

fn paint_cursor(pen: Pen, frame: Frame) {
  trace_square(pen, frame)
  stroke(pen, ink, 0.026 * frame.scale())
  stroke(pen, gold, 0.013 * frame.scale())
  trace_line(pen, frame, [on_square(0.72, -0.26), on_square(1.14, 0.0), on_square(0.72, 0.26)])
  pen.close_path()
  fill(pen, gold)
  stroke(pen, ink, 0.007 * frame.scale())
}

fn paint_bead(pen: Pen, frame: Frame, bead: Bead) {
  color = if bead == :gold { gold } else { pearl }
  radius = 0.07 * frame.scale()
  trace_circle(pen, frame.middle(), radius)
  fill(pen, color.lighter(-8))
  stroke(pen, color.lighter(-28), radius * 0.08)
  if frame.scale() < least_scale_for_labels { return }

  trace_circle(pen, frame.middle() - Point { x: 0.1, y: 0.14 } * radius, radius * 0.76)
  fill(pen, color.lighter(8))
  write(pen, "×{bead.letter_factor * bead.word_factor}", frame.middle(), radius * 0.95, ink)
}
