// Convex polygons, which remember what cut each of their edges.
import ./outlines
import ./plane { Point, point }

// The edge that runs from `start` to the start of the next one.
pub data Edge { start: Point, neighbor: Int? = none }

pub data Polygon { edges: List<Edge> }

pub fn Polygon.square(reach: F64) -> Polygon {
  corners = [point(-1.0, -1.0), point(1.0, -1.0), point(1.0, 1.0), point(-1.0, 1.0)]
  Polygon { edges: corners.map(corner => Edge { start: corner * reach }) }
}

pub fn Polygon.end_of(self, edge: Int) -> Point { @edges[(edge + 1) % @edges.size].start }

// Keeps the part where `dot(outward)` is at most `limit`. The new edge faces `neighbor`.
pub fn Polygon.cut(self, outward: Point, limit: F64, neighbor: Int? = none) -> Polygon {
  var edges = List<Edge>()
  for i, edge in @edges {
    end = @end_of(i)
    (start_excess, end_excess) = (edge.start.dot(outward) - limit, end.dot(outward) - limit)
    if start_excess <= 0.0 { edges.push(edge) }
    if (start_excess <= 0.0) == (end_excess <= 0.0) { continue }

    start = edge.start.mix(end, start_excess / (start_excess - end_excess))
    edges.push(Edge { start, neighbor: if start_excess <= 0.0 { neighbor } else { edge.neighbor } })
  }

  Polygon { edges }
}

test "a cut through a square leaves a triangle, whose long edge faces the neighbor" {
  half = Polygon.square(2.0).cut(point(1.0, 1.0), -1.0, neighbor: 7)
  expect half.edges.map(it => it.start) == [point(-2.0, -2.0), point(1.0, -2.0), point(-2.0, 1.0)]
  expect half.edges.map(it => it.neighbor) == [none, some(7), none]

  outline = half.edges.map(it => it.start)
  expect outlines.encloses(outline, point(-1.0, -1.0))
    and not outlines.encloses(outline, point(0.0, 0.0))
}
