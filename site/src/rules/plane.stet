// Points and linear maps in the plane, with y pointing down as it does on a canvas.
import vectors

pub type Point = vectors.Vec2<F64>

pub fn point(x: F64, y: F64) -> Point { vectors.vec2(x, y) }

// The vector of length 1 at this angle, which is in radians and runs clockwise from the x axis.
pub fn direction(angle: F64) -> Point { point(angle.cos(), angle.sin()) }

pub fn angle_of(vector: Point) -> F64 { vector.y.atan2(vector.x) }

pub fn distance(a: Point, b: Point) -> F64 { (a - b).length() }

// A linear map, given by where it sends the two axes.
pub data Matrix { x: Point, y: Point }

pub fn Matrix.apply(self, vector: Point) -> Point {
  point(@x.x * vector.x + @y.x * vector.y, @x.y * vector.x + @y.y * vector.y)
}

// The map that applies `first`, and then this one.
pub fn Matrix.after(self, first: Matrix) -> Matrix {
  Matrix { x: @apply(first.x), y: @apply(first.y) }
}

// What the map multiplies every area by. It's negative for a map that mirrors.
pub fn Matrix.area_factor(self) -> F64 { @x.x * @y.y - @x.y * @y.x }

// Undoes a map whose area factor is 1.
pub fn Matrix.inverse(self) -> Matrix { Matrix { x: point(@y.y, -@x.y), y: point(-@y.x, @x.x) } }

pub spec fn Matrix.is_within(self, limit: F64) -> Bool {
  @x.x.abs() <= limit and @x.y.abs() <= limit and @y.x.abs() <= limit and @y.y.abs() <= limit
}

// The nearest number that's no further from 0 than `limit`. Unlike `clamp`, it's never NaN.
pub fn limited(number: F64, limit: F64) -> F64 {
  if number.abs() <= limit { number } else if number < 0.0 { -limit } else { limit }
}

pub data Bounds { low: Point, high: Point }

pub fn Bounds.round(points: [Point]) -> Bounds {
  first = points.first() else point(0.0, 0.0)
  var bounds = Bounds { low: first, high: first }
  for it in points {
    bounds = Bounds { low: bounds.low.min(it), high: bounds.high.max(it) }
  }

  bounds
}

pub fn Bounds.size(self) -> Point { @high - @low }
pub fn Bounds.center(self) -> Point { @low.mix(@high, 0.5) }
