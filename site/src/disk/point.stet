// A point of the unit disk, with y pointing down. It's also a complex number.
pub data Point { x: F64 = 0.0, y: F64 = 0.0 }
pub Point is vector

pub fn polar(length: F64, angle: F64) -> Point { Point { x: angle.cos(), y: angle.sin() } * length }

pub fn Point.dot(self, other: Point) -> F64 { @x * other.x + @y * other.y }
pub fn Point.length(self) -> F64 { @dot(self).sqrt() }
pub fn Point.conjugate(self) -> Point { Point { x: @x, y: -@y } }

pub fn Point.times(self, other: Point) -> Point {
  Point { x: @x * other.x - @y * other.y, y: @x * other.y + @y * other.x }
}

pub fn Point.over(self, other: Point) -> Point { @times(other.conjugate()) / other.dot(other) }

pub fn Point.limited_to(self, length: F64) -> Point {
  if @length() > length { self * (length / @length()) } else { self }
}
