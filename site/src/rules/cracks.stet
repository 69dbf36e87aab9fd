// How the rock breaks. Each slab is the ground that's nearest to one pivot, so in a smooth plane
// its edges are straight. A roughening that can be undone then makes them jagged.
import math { tau }
import random { Rng }
import ./chance { within }
import ./plane { Point, direction, distance, point }
import ./polygon { Polygon }

pub type Roughness { heights: List<F64> } where heights.size == 64

pub fn Roughness.draw(edit rng: Rng) -> Roughness {
  Roughness { heights: List.filled_by(64, _ => within(edit rng, -1.0, 1.0)) }
}

fn Roughness.zigzag(self, at: F64) -> F64 {
  index = at.floor().floor_mod(64.0).to_int_clamped(0, 63)
  @heights[index] + (@heights[(index + 1) % 64] - @heights[index]) * (at - at.floor())
}

fn Roughness.shift(self, at: F64) -> F64 {
  15.0 * @zigzag(at / 95.0) + 7.0 * @zigzag(at / 27.0 + 20.0) + 1.6 * @zigzag(at / 9.0 + 40.0)
}

pub fn Roughness.roughen(self, spot: Point) -> Point {
  x = spot.x + @shift(spot.y)
  point(x, spot.y + @shift(x + 3000.0))
}

pub fn Roughness.smooth(self, spot: Point) -> Point {
  y = spot.y - @shift(spot.x + 3000.0)
  point(spot.x - @shift(y), y)
}

// The crack between two slabs, of which `first` has the lower number.
pub data Seam { first: Int, second: Int, line: List<Point>, middle: Point, length: F64 }

// From one end to the other.
pub fn Seam.span(self) -> Point { @line[@line.size - 1] - @line[0] }

// The slab on the other side, or none if the seam isn't one of this slab's.
pub fn Seam.across_from(self, slab: Int) -> Int? {
  if slab == @first { @second } else if slab == @second { @first } else { none }
}

// The border and the pivots are in the smooth plane.
pub type Cracks { roughness: Roughness, border: Polygon, pivots: List<Point> } where pivots.size > 0

// The edge of the whole rock, a little way outside all of these points.
pub fn border_round(edit rng: Rng, roughness: Roughness, contents: [Point]) -> Polygon {
  smoothed = contents.map(it => roughness.smooth(it))
  var border = Polygon.square(2000.0)
  for i in 0..18 {
    outward = direction(tau * (F64(i) + 0.6 * rng.float()) / 18.0)
    reach = smoothed.map(it => it.dot(outward)).max() else 0.0
    border = border.cut(outward, reach + within(edit rng, 36.0, 58.0))
  }

  border
}

pub fn Cracks.new(roughness: Roughness, border: Polygon, pivots: [Point]) -> Cracks {
  require pivots.size > 0
  claim result.slab_count() == pivots.size

  Cracks { roughness, border, pivots: pivots.map(it => roughness.smooth(it)) }
}

pub fn Cracks.slab_count(self) -> Int { @pivots.size }

// The slab that this point of the rock ends up in.
pub fn Cracks.slab_at(self, spot: Point) -> Int {
  claim 0 <= result < @slab_count()

  smoothed = @roughness.smooth(spot)
  var nearest = 0
  for i, pivot in @pivots {
    gap = (pivot - smoothed).length_squared()
    if gap < (@pivots[nearest] - smoothed).length_squared() { nearest = i }
  }

  nearest
}

fn Cracks.cell(self, slab: Int) -> Polygon {
  own = @pivots[slab]
  var cell = @border
  for i, other in @pivots {
    if i != slab {
      cell = cell.cut(other - own, (other - own).dot(own.mix(other, 0.5)), i)
    }
  }

  cell
}

// Includes both ends.
fn Cracks.jagged_line(self, from: Point, to: Point) -> List<Point> {
  steps = (distance(from, to) / 4.0).to_int_clamped(1, 1000)
  List.filled_by(steps + 1, i => @roughness.roughen(from.mix(to, F64(i) / F64(steps))))
}

pub fn Cracks.outline(self, slab: Int) -> List<Point> {
  cell = @cell(slab)
  var outline = List<Point>()
  for i, edge in cell.edges {
    outline.extend(@jagged_line(edge.start, cell.end_of(i))[1..])
  }

  outline
}

pub fn Cracks.seams(self) -> List<Seam> {
  var seams = List<Seam>()
  for first in 0..@slab_count() {
    cell = @cell(first)
    for i, edge in cell.edges {
      second = edge.neighbor else continue
      if second < first { continue }

      (from, to) = (edge.start, cell.end_of(i))
      middle = @roughness.roughen(from.mix(to, 0.5))
      line = @jagged_line(from, to)
      seams.push(Seam { first, second, line, middle, length: distance(from, to) })
    }
  }

  seams
}
