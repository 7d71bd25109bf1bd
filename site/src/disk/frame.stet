// Where things are in the Poincaré disk, which shows the whole of the curved surface at once.
import math { pi }
import ../rules/heading { Heading, Side }
import ./point { Point, polar }

// A rigid motion of the surface, which takes z to (az + b) / (b̄z + ā). A square's frame takes a
// square in the middle of the disk to where this one is.
pub type Frame { a: Point, b: Point }

// How far it is from a square's middle to its neighbor's. This is the one size at which the corners
// are 72 degrees, so that five of them fit together.
pub const stride = ((pi / 5.0).cos() * 2.0.sqrt()).acosh().tanh()

pub fn Frame.new() -> Frame { turn(0.0) }

pub fn turn(angle: F64) -> Frame { Frame { a: polar(1.0, angle / 2.0), b: Point {} } }

// Slides the middle of the disk to this point.
pub fn slide(to: Point) -> Frame { Frame { a: Point { x: 1.0 }, b: to }.normalized() }

// The slide that carries one point to another.
pub fn slide_between(from: Point, to: Point) -> Frame {
  (gap, product) = (to - from, to.times(from))
  slide((gap + product.times(gap.conjugate())) / (1.0 - product.dot(product)))
}

fn Frame.normalized(self) -> Frame {
  size = (@a.dot(@a) - @b.dot(@b)).sqrt()
  Frame { a: @a / size, b: @b / size }
}

pub fn Frame.place(self, point: Point) -> Point {
  (@a.times(point) + @b).over(@b.conjugate().times(point) + @a.conjugate())
}

pub fn Frame.middle(self) -> Point { @b.over(@a.conjugate()) }

// How large things look here, from 1 in the middle of the disk to 0 at its rim.
pub fn Frame.scale(self) -> F64 { 1.0 / @a.dot(@a) }

pub fn Frame.inverse(self) -> Frame { Frame { a: @a.conjugate(), b: @b * -1.0 } }

// The frame that's at `inner` as seen from this one.
pub fn Frame.then(self, inner: Frame) -> Frame {
  Frame {
    a: @a.times(inner.a) + @b.times(inner.b.conjugate()),
    b: @a.times(inner.b) + @b.times(inner.a.conjugate()),
  }.normalized()
}

// A square's frame, turned so that its x axis points at this side.
pub fn Frame.facing(self, side: Int) -> Frame { @then(turn(F64(side) * -pi / 2.0)) }

// Given the frame of the heading's square, this is the frame of the square that it faces.
pub fn Frame.across(self, heading: Heading) -> Frame {
  @facing(heading.side).then(slide(Point { x: stride })).facing(2 - heading.across().side)
}

// A point of the square in the middle of the disk, whose sides are at x = ±1 and y = ±1. The square
// has straight sides in Klein's model of the surface, so this converts from that.
pub fn on_square(x: F64, y: F64) -> Point {
  straight = Point { x, y } * stride
  straight / (1.0 + (1.0 - straight.dot(straight)).sqrt())
}

// The corner that's ahead and to the left of someone who faces this side.
pub fn corner_point(side: Side) -> Point { Frame().facing(side).place(on_square(1.0, -1.0)) }

// The side of a square that's nearest to this point of it.
pub fn side_toward(point: Point) -> Side {
  if point.x.abs() >= point.y.abs() {
    return if point.x > 0.0 { 0 } else { 2 }
  }

  if point.y < 0.0 { 1 } else { 3 }
}
