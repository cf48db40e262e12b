import json { Json }

// A position or an offset in the plane, with y pointing down.
pub data Point { x: F64 = 0.0, y: F64 = 0.0 }
pub Point is vector
pub Point is Json

pub fn Point.new(x: F64, y: F64) -> Point { Point { x, y } }

pub fn polar(angle: F64, length: F64) -> Point { Point(angle.cos(), angle.sin()) * length }

pub fn Point.dot(self, other: Point) -> F64 { @x * other.x + @y * other.y }

pub fn Point.length(self) -> F64 { @dot(self).sqrt() }

pub fn Point.distance_to(self, other: Point) -> F64 { (other - self).length() }

pub fn Point.toward(self, other: Point, share: F64) -> Point { self + (other - self) * share }

pub fn Point.turned(self, angle: F64) -> Point {
  Point(@x * angle.cos() - @y * angle.sin(), @x * angle.sin() + @y * angle.cos())
}

// How far along the segment its nearest point is, from 0 at its start to 1 at its end.
pub fn Point.share_along(self, start: Point, end: Point) -> F64 {
  span = end - start
  if span.dot(span) == 0.0 { return 0.0 }
  ((self - start).dot(span) / span.dot(span)).clamp(0.0, 1.0)
}

expect Point(1.0, 5.0).share_along(Point {}, Point(4.0, 0.0)) == 0.25
expect Point(9.0, 5.0).share_along(Point {}, Point(4.0, 0.0)) == 1.0
expect Point(9.0, 5.0).share_along(Point {}, Point {}) == 0.0
