// The few shapes that the picture is made of. The pen's unit is the disk's radius.
import browser
import math { tau }
import ../disk/frame { Frame }
import ../disk/point { Point }
import ./motifs
import ./patterns { Pattern, Place }
import ./yarn { Color }

pub type Pen = CanvasRenderingContext2D

pub fn prepare(pen: Pen) {
  pen.line_join = :round
  pen.line_cap = :round
  pen.font =
    `bold 100px "Iowan Old Style", Palatino, "Palatino Linotype", Georgia, "DejaVu Serif", serif`
  pen.text_align = :center
}

pub fn stitch(pen: Pen, frame: Frame, pattern: Pattern, color: Color) {
  picture = motifs.picture_of(pattern.motif, color)
  for place in pattern.places {
    Place { left, right, top, bottom } = place.moved(frame)
    (across, down, middle) = (right - left, bottom - top, (left + right + top + bottom) / 4.0)
    pen.save()
    pen.transform(across.x, across.y, down.x, down.y, middle.x, middle.y)
    pen.draw_image(picture, -0.5, -0.5, 1, 1)
    pen.restore()
  }
}

pub fn trace_square(pen: Pen, frame: Frame) {
  pen.begin_path()
  for side in patterns.outline {
    (from, middle, to) = (frame.place(side[0]), frame.place(side[1]), frame.place(side[2]))
    control = middle * 2.0 - (from + to) / 2.0
    pen.line_to(from.x, from.y)
    pen.quadratic_curve_to(control.x, control.y, to.x, to.y)
  }

  pen.close_path()
}

pub fn trace_line(pen: Pen, frame: Frame, points: [Point]) {
  pen.begin_path()
  for point in points.map(it => frame.place(it)) { pen.line_to(point.x, point.y) }
}

pub fn trace_circle(pen: Pen, middle: Point, radius: F64) {
  pen.begin_path()
  pen.arc(middle.x, middle.y, radius, 0, tau)
}

// A circle on the surface is a circle in the disk too, but its middle looks a little off center.
pub fn trace_ring(pen: Pen, frame: Frame, radius: F64) {
  squeeze = 1.0 - radius * radius * (1.0 - frame.scale())
  trace_circle(
    pen,
    frame.middle() * ((1.0 - radius * radius) / squeeze),
    radius * frame.scale() / squeeze,
  )
}

pub fn fill(pen: Pen, color: Color) {
  pen.fill_style = color.css()
  pen.fill()
}

pub fn stroke(pen: Pen, color: Color, width: F64) {
  pen.stroke_style = color.css()
  pen.line_width = width
  pen.stroke()
}

// Text is always upright. It's scaled from one large font, since browsers round small ones off.
pub fn write(pen: Pen, text: Str, middle: Point, height: F64, color: Color) {
  pen.save()
  pen.translate(middle.x, middle.y)
  pen.scale(height / 100.0, height / 100.0)
  pen.fill_style = color.css()
  pen.fill_text(text, 0, 35)
  pen.restore()
}
