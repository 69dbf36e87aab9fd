import random
import ./outlines

type Coordinate = Int where -280 <= it <= 280

fn three_slabs(seed: u16) -> Cracks {
  var rng = random.new(seed)
  roughness = Roughness.draw(edit rng)
  corners = Polygon.square(300.0).edges.map(it => it.start)
  pivots = [point(-200.0, -100.0), point(200.0, -100.0), point(0.0, 200.0)]
  Cracks(roughness, border_round(edit rng, roughness, corners), pivots)
}

test "roughening can be undone" (seed: u16, x: Coordinate, y: Coordinate) {
  (roughness, spot) = (three_slabs(seed).roughness, point(F64(x), F64(y)))
  expect distance(roughness.smooth(roughness.roughen(spot)), spot) < 1e-9
}

test "a point is inside just one outline, that of its own slab" (
  seed: u16,
  x: Coordinate,
  y: Coordinate,
) {
  (cracks, spot) = (three_slabs(seed), point(F64(x), F64(y)))
  around = [0, 1, 2].filter(slab => outlines.encloses(cracks.outline(slab), spot))
  expect around.size == 1

  // An outline cuts the finest corners of its cracks.
  is_on_crack = cracks.seams().any(seam => seam.line.any(it => distance(it, spot) < 4.0))
  expect is_on_crack or around == [cracks.slab_at(spot)]
}

test "each seam runs along the outlines of both of its slabs" (seed: u16) {
  cracks = three_slabs(seed)
  seams = cracks.seams()
  expect seams.map(it => (it.first, it.second)).sorted() == [(0, 1), (0, 2), (1, 2)]
  for seam in seams {
    for slab in [seam.first, seam.second] {
      outline = cracks.outline(slab)
      expect seam.line.all(spot => outline.any(it => distance(it, spot) < 1e-6))
    }
  }
}
