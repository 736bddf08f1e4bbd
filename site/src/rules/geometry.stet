// Points and discs. On the island they're in inches, with x to the east and y to the south.
//
// Nothing here uses a function such as sin or hypot, whose last digit varies between browsers.
import json { Json }

pub data Point { x: F64, y: F64 }
pub Point is Json

pub fn Point.plus(self, other: Point) -> Point { Point { x: @x + other.x, y: @y + other.y } }
pub fn Point.minus(self, other: Point) -> Point { Point { x: @x - other.x, y: @y - other.y } }
pub fn Point.times(self, factor: F64) -> Point { Point { x: @x * factor, y: @y * factor } }
pub fn Point.dot(self, other: Point) -> F64 { @x * other.x + @y * other.y }
pub fn Point.turned_left(self) -> Point { Point { x: @y, y: -@x } }

pub fn Point.distance_to(self, other: Point) -> F64 {
  across = other.x - @x
  down = other.y - @y
  (across * across + down * down).sqrt()
}

// The point that's `share` of the way from this one to the other.
pub fn Point.toward(self, other: Point, share: F64) -> Point {
  Point { x: @x + (other.x - @x) * share, y: @y + (other.y - @y) * share }
}

pub data Disc { center: Point, radius: F64 }

pub fn Disc.overlaps(self, other: Disc) -> Bool {
  @center.distance_to(other.center) <= @radius + other.radius
}

pub fn Disc.surrounds(self, other: Disc) -> Bool {
  @center.distance_to(other.center) + other.radius < @radius
}
