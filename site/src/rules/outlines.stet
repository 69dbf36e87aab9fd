// Measuring against an outline of any shape, which is given by its corners in order.
import ./plane { Point, point }

// Whether a point is inside an outline.
pub fn encloses(outline: [Point], spot: Point) -> Bool {
  var is_inside = false
  for i, a in outline {
    b = outline[(i + 1) % outline.size]
    if (a.y > spot.y) == (b.y > spot.y) { continue }
    if spot.x < a.x + (b.x - a.x) * (spot.y - a.y) / (b.y - a.y) { is_inside = not is_inside }
  }

  is_inside
}

pub fn gap_to_edge(outline: [Point], spot: Point) -> F64 {
  var least = F64.infinity()
  for i, from in outline {
    edge = outline[(i + 1) % outline.size] - from
    along = ((spot - from).dot(edge) / max(edge.length_squared(), 1e-18)).clamp(0.0, 1.0)
    least = min(least, (from + edge * along - spot).length_squared())
  }

  least.sqrt()
}

// How far inside an outline a point is. It's negative outside.
pub fn depth_in(outline: [Point], spot: Point) -> F64 {
  if encloses(outline, spot) { gap_to_edge(outline, spot) } else { -gap_to_edge(outline, spot) }
}

test "a gap is measured to the nearest edge, or to a corner beyond its end" {
  square = [point(-10.0, -10.0), point(10.0, -10.0), point(10.0, 10.0), point(-10.0, 10.0)]
  expect gap_to_edge(square, point(-11.0, 0.0)) == 1.0
  expect gap_to_edge(square, point(13.0, 14.0)) == 5.0
}
