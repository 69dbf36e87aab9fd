// Points and linear maps in the plane, with y pointing down as it does on a canvas.
import vectors

pub type Point = vectors.Vec2<F64>

pub fn point(x: F64, y: F64) -> Point { vectors.vec2(x, y) }

// The vector of length 1 at this angle, which is in radians and runs clockwise from the x axis.
pub fn direction(angle: F64) -> Point { point(angle.cos(), angle.sin()) }

pub fn angle_of(vector: Point) -> F64 { vector.y.atan2(vector.x) }

pub fn distance(a: Point, b: Point) -> F64 { (a - b).length() }

// The distance to the nearest of these points.
pub fn gap_to(points: [Point], spot: Point) -> F64 {
  var least = F64.infinity()
  for it in points { least = min(least, (it - spot).length_squared()) }

  least.sqrt()
}

// A linear map, given by where it sends the two axes.
pub data Matrix { x: Point, y: Point }

pub fn Matrix.apply(self, vector: Point) -> Point {
  point(@x.x * vector.x + @y.x * vector.y, @x.y * vector.x + @y.y * vector.y)
}

// The map that applies `first`, and then this one.
pub fn Matrix.after(self, first: Matrix) -> Matrix {
  Matrix { x: @apply(first.x), y: @apply(first.y) }
}

// What the map multiplies every area by. It's negative for a map that mirrors.
pub fn Matrix.area_factor(self) -> F64 { @x.x * @y.y - @x.y * @y.x }

// Undoes a map whose area factor is 1.
pub fn Matrix.inverse(self) -> Matrix { Matrix { x: point(@y.y, -@x.y), y: point(-@y.x, @x.x) } }

pub spec fn Matrix.is_within(self, limit: F64) -> Bool {
  @x.x.abs() <= limit and @x.y.abs() <= limit and @y.x.abs() <= limit and @y.y.abs() <= limit
}

// The sum of the squares of the most and the least that the map multiplies a length by.
pub spec fn Matrix.spread(self) -> F64 { @x.length_squared() + @y.length_squared() }

pub spec fn is_unit(line: Point) -> Bool {
  line.x.abs() <= 1.0 and line.y.abs() <= 1.0 and (line.length_squared() - 1.0).abs() <= 1e-12
}

// A map that keeps areas, and whose spread is at most 2² + ½², at most doubles or halves a length.
// The nearer its spread is to 2, the less it changes one.
pub proof fn lengths_are_limited(matrix: Matrix, line: Point) {
  require is_unit(line), matrix.is_within(5.1)
  require (matrix.area_factor() - 1.0).abs() <= 1e-11, matrix.spread() <= 4.25 + 1e-10

  claim 0.25 - 1e-6 <= matrix.apply(line).length_squared() <= 4.0 + 1e-6
  claim if matrix.spread() <= 2.0034 { 0.941 <= matrix.apply(line).length_squared() <= 1.0605 }
  claim if matrix.spread() <= 2.0781 { 0.75 <= matrix.apply(line).length_squared() <= 1.322 }

  // The line and the one across it become the sides of a parallelogram, whose area is still 1.
  along = matrix.apply(line)
  across = matrix.apply(point(-line.y, line.x))
  prove (along.cross(across) - 1.0).abs() <= 1e-9
  prove along.length_squared() + across.length_squared() <= matrix.spread() + 5e-10
  sides_span_area(along, across)
  shares_are_limited(along.length_squared(), across.length_squared())
}

pub proof fn turning_keeps_the_spread(turn: Matrix, matrix: Matrix) {
  require turn.is_within(1.001), identical(turn.y, point(-turn.x.y, turn.x.x))
  require (turn.area_factor() - 1.0).abs() <= 1e-13, matrix.is_within(2.5)

  claim turn.after(matrix).spread() <= matrix.spread() + 5e-11
  claim turn.after(matrix).is_within(5.1)
}

proof fn sides_span_area(a: Point, b: Point) {
  require a.x.abs() <= 11.0, a.y.abs() <= 11.0, b.x.abs() <= 11.0, b.y.abs() <= 11.0
  require (a.cross(b) - 1.0).abs() <= 1e-9

  claim a.length_squared() * b.length_squared() >= 1.0 - 1e-8

  prove (
    a.length_squared() * b.length_squared() - a.cross(b) * a.cross(b) - a.dot(b) * a.dot(b)
  ).abs() <= 1e-9
}

proof fn shares_are_limited(a: F64, b: F64) {
  require 0.0 <= a <= 5.0, 0.0 <= b <= 5.0, a + b <= 4.25 + 1e-9, a * b >= 1.0 - 1e-8

  claim 0.25 - 1e-6 <= a <= 4.0 + 1e-6
  claim if a + b <= 2.00341 { 0.941 <= a <= 1.0605 }
  claim if a + b <= 2.07811 { 0.75 <= a <= 1.322 }
}

// The nearest number that's no further from 0 than `limit`. Unlike `clamp`, it's never NaN.
pub fn limited(number: F64, limit: F64) -> F64 {
  if number.abs() <= limit { number } else if number < 0.0 { -limit } else { limit }
}

pub data Bounds { low: Point, high: Point }

pub fn Bounds.round(points: [Point]) -> Bounds {
  first = points.first() else point(0.0, 0.0)
  var bounds = Bounds { low: first, high: first }
  for it in points {
    bounds = Bounds { low: bounds.low.min(it), high: bounds.high.max(it) }
  }

  bounds
}

pub fn Bounds.size(self) -> Point { @high - @low }
pub fn Bounds.center(self) -> Point { @low.mix(@high, 0.5) }

pub fn Bounds.meets(self, other: Bounds) -> Bool {
  @low.x <= other.high.x
    and other.low.x <= @high.x
    and @low.y <= other.high.y
    and other.low.y <= @high.y
}
