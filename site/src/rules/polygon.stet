// Convex polygons, which remember what cut each of their edges.
import ./plane { Point, point }

// The edge that runs from `start` to the start of the next one.
pub data Edge { start: Point, neighbor: Int? = none }

pub data Polygon { edges: List<Edge> }

pub fn Polygon.square(reach: F64) -> Polygon {
  corners = [point(-1.0, -1.0), point(1.0, -1.0), point(1.0, 1.0), point(-1.0, 1.0)]
  Polygon { edges: corners.map(corner => Edge { start: corner * reach }) }
}

pub fn Polygon.end_of(self, edge: Int) -> Point { @edges[(edge + 1) % @edges.size].start }

// Keeps the part where `dot(outward)` is at most `limit`. The new edge faces `neighbor`.
pub fn Polygon.cut(self, outward: Point, limit: F64, neighbor: Int? = none) -> Polygon {
  var edges = List<Edge>()
  for i, edge in @edges {
    end = @end_of(i)
    (start_excess, end_excess) = (edge.start.dot(outward) - limit, end.dot(outward) - limit)
    if start_excess <= 0.0 { edges.push(edge) }
    if (start_excess <= 0.0) == (end_excess <= 0.0) { continue }

    start = edge.start.mix(end, start_excess / (start_excess - end_excess))
    edges.push(Edge { start, neighbor: if start_excess <= 0.0 { neighbor } else { edge.neighbor } })
  }

  Polygon { edges }
}

// Whether a point is inside an outline of any shape.
pub fn encloses(outline: [Point], spot: Point) -> Bool {
  var is_inside = false
  for i, a in outline {
    b = outline[(i + 1) % outline.size]
    if (a.y > spot.y) == (b.y > spot.y) { continue }
    if spot.x < a.x + (b.x - a.x) * (spot.y - a.y) / (b.y - a.y) { is_inside = not is_inside }
  }

  is_inside
}

pub fn gap_to_edge(outline: [Point], spot: Point) -> F64 {
  var least = F64.infinity()
  for i, from in outline {
    edge = outline[(i + 1) % outline.size] - from
    along = ((spot - from).dot(edge) / max(edge.length_squared(), 1e-18)).clamp(0.0, 1.0)
    least = min(least, (from + edge * along - spot).length_squared())
  }

  least.sqrt()
}

// How far inside an outline a point is. It's negative outside.
pub fn depth_in(outline: [Point], spot: Point) -> F64 {
  if encloses(outline, spot) { gap_to_edge(outline, spot) } else { -gap_to_edge(outline, spot) }
}

test "a gap is measured to the nearest edge, or to a corner beyond its end" {
  square = Polygon.square(10.0).edges.map(it => it.start)
  expect gap_to_edge(square, point(-11.0, 0.0)) == 1.0
  expect gap_to_edge(square, point(13.0, 14.0)) == 5.0
}

test "a cut through a square leaves a triangle, whose long edge faces the neighbor" {
  half = Polygon.square(2.0).cut(point(1.0, 1.0), -1.0, neighbor: 7)
  expect half.edges.map(it => it.start) == [point(-2.0, -2.0), point(1.0, -2.0), point(-2.0, 1.0)]
  expect half.edges.map(it => it.neighbor) == [none, some(7), none]

  outline = half.edges.map(it => it.start)
  expect encloses(outline, point(-1.0, -1.0)) and not encloses(outline, point(0.0, 0.0))
}
