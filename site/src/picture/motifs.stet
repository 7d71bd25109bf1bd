// Small pictures of crochet. Each is drawn strand by strand just once for each color, and then
// stamped wherever it's needed, which is what lets the board be dragged smoothly.
import browser
import math { pi, tau }
import ../disk/point { Point, polar }
import ./yarn { Color }

// A motif fills the square from -1 to 1, and is kept at this many pixels across.
pub table Motif | pixels: Int {
  cluster       | 96
  twist         | 128
  chain         | 96
  quarter       | 48
  medallion     | 256
  shell         | 96
  flower        | 256
  bud           | 192
}

// A strand is a plump oval of yarn.
data Strand { from: Point, to: Point, width: F64 }

const pollen = yarn.hsl(46, 92, 72)
const leaf = yarn.hsl(104, 42, 36)

var drawn = Map<(Motif, Text), ImageBitmap>()

pub fn picture_of(motif: Motif, color: Color) -> ImageBitmap {
  key = (motif, color.css())
  if not @drawn.has(key) { @drawn[key] = draw(motif, color) }
  @drawn[key]
}

// The pictures go blank when the browser's graphics restart, so they have to be drawn again.
pub fn forget_pictures() { @drawn.clear() }

fn draw(motif: Motif, color: Color) -> ImageBitmap {
  canvas = OffscreenCanvas(motif.pixels, motif.pixels)
  pen = canvas.get_context("2d") else panic("this browser has no 2D canvas")
  half = F64(motif.pixels) / 2.0
  pen.set_transform(half, 0, 0, half, half, half)
  if motif == :flower {
    // A pale edge keeps a flower from vanishing against squares of its own color.
    for strand in spokes(5, 0.1, 0.97, 0.37) { draw_strand(pen, strand, yarn.undyed.lighter(8)) }
  }

  if motif == :bud {
    for strand in strands(:bud) + sepals() {
      draw_strand(pen, widened(strand), yarn.undyed.lighter(8))
    }
  }

  for strand in strands(motif) { draw_strand(pen, strand, color) }
  if motif == :flower {
    for strand in spokes(5, 0.05, 0.7, 0.17) { draw_strand(pen, strand, color.lighter(20)) }
    for strand in spokes(10, 0.0, 0.28, 0.07) { draw_strand(pen, strand, pollen) }
  }

  if motif == :bud {
    for strand in sepals() { draw_strand(pen, strand, leaf) }
  }

  canvas.transfer_to_image_bitmap()
}

fn strands(motif: Motif) -> List<Strand> {
  match motif {
    :cluster => [-1.0, 1.0, 0.0].map(lean => strand(-0.6, lean * 0.34, 0.6, lean * 0.58, 0.25))
    :twist => [-0.9, -0.45, 0.0].map(y => strand(-0.12, y, 0.12, y + 0.75, 0.15))
    :chain =>
      [0.2, -0.35, -0.9].flat_map(x => [-0.3, 0.3].map(y => strand(x, y, x + 0.75, 0.0, 0.15)))
    :quarter => quarter()
    :medallion => spokes(24, 0.52, 0.96, 0.11)
    :shell => spokes(14, 0.0, 0.95, 0.16).filter(it => it.to.x > -0.3)
    :flower => spokes(5, 0.1, 0.9, 0.3)
    // A bud's petals are still wrapped together, and meet at its tip.
    :bud => [-0.17, 0.17, 0.0].map(y => strand(-0.45, y, 0.88, 0.0, 0.3 - y.abs() * 0.2))
  }
}

// A stalk, and the green cup that a bud sits in.
fn sepals() -> List<Strand> {
  [strand(-0.9, 0.0, -0.35, 0.0, 0.08)]
    + [-0.42, 0.42, 0.0].map(y => strand(-0.58, 0.0, 0.1, y, 0.15))
}

fn widened(strand: Strand) -> Strand {
  margin = (strand.to - strand.from) * (0.07 / (strand.to - strand.from).length())
  Strand { from: strand.from - margin, to: strand.to + margin, width: strand.width + 0.07 }
}

fn strand(from_x: F64, from_y: F64, to_x: F64, to_y: F64, width: F64) -> Strand {
  Strand { from: Point { x: from_x, y: from_y }, to: Point { x: to_x, y: to_y }, width }
}

fn spokes(count: Size, inner: F64, outer: F64, width: F64) -> List<Strand> {
  angles = List.filled_by(count, at => tau * F64(at) / F64(count))
  angles.map(angle => Strand { from: polar(inner, angle), to: polar(outer, angle), width })
}

// A quarter of a distant granny square, whose middle is at the top left.
fn quarter() -> List<Strand> {
  var found = List<Strand>()
  for round in 0..3 {
    for at in 0..=round * 2 {
      (foot, across) = (F64(round) * 0.6 - 0.95, F64(at) * 0.3 - 0.9)
      found.push(strand(foot, across, foot + 0.58, across, 0.14))
      found.push(strand(across, foot, across, foot + 0.58, 0.14))
    }
  }

  found
}

// A soft shadow, then the strand, and then the plies that wind around it.
fn draw_strand(pen: OffscreenCanvasRenderingContext2D, strand: Strand, color: Color) {
  along = strand.to - strand.from
  (middle, half, angle) = (strand.from + along / 2.0, along.length() / 2.0, along.y.atan2(along.x))
  pen.shadow_color = "rgb(40 10 20 / 0.4)"
  pen.shadow_blur = F64(pen.canvas.width) / 24.0
  draw_oval(pen, middle, half, strand.width, angle, color.lighter(-9))
  pen.shadow_blur = 0
  for offset in [-0.3, -0.1, 0.1, 0.3] {
    (ply, length) = (middle + along * offset, strand.width * (1.15 - offset.abs()))
    draw_oval(pen, ply, length, half * 0.16, angle + pi / 3.0, color)
    draw_oval(pen, ply, length * 0.6, half * 0.08, angle + pi / 3.0, color.lighter(5))
  }
}

fn draw_oval(
  pen: OffscreenCanvasRenderingContext2D,
  middle: Point,
  long: F64,
  short: F64,
  angle: F64,
  color: Color,
) {
  pen.begin_path()
  pen.ellipse(middle.x, middle.y, long, short, angle, 0, tau)
  pen.fill_style = color.css()
  pen.fill()
}
