import ./fossil { Find }
import ./helpers { five_slabs, joined, laid_out }
import ./plane { distance, point }

fn gap(bench: Bench, fossil: Fossil, seam: Int) -> F64 {
  it = fossil.seams[seam]
  distance(bench.place(fossil, it.first, it.middle), bench.place(fossil, it.second, it.middle))
}

test "a merge turns a slab to match, and closes the seam without moving its neighbor" {
  fossil = five_slabs()
  (moving, staying) = (fossil.seams[0].first, fossil.seams[0].second)
  var bench = laid_out(fossil, facing: 900)
  before = bench.pose(staying)
  bench.slide(moving, point(30.0, -20.0))
  bench.turn(moving, 150)
  bench.merge(fossil, moving, staying)
  expect bench.group_of(moving) == [moving, staying] and bench.pose(moving).heading == 900
  expect gap(bench, fossil, 0) < 1e-6 and distance(bench.pose(staying).at, before.at) < 1e-6
}

test "joined slabs slide, turn and stretch without coming apart, and leave the others be" {
  fossil = five_slabs()
  (a, b) = (fossil.seams[0].first, fossil.seams[0].second)
  var bench = laid_out(fossil)
  bench.merge(fossil, a, b)
  bench.slide(a, point(100.0, 0.0))
  bench.turn(b, -900)
  expect gap(bench, fossil, 0) < 1e-6 and bench.pose(a).heading == 2700
  expect distance(bench.pose(b).at, fossil.slabs[b].pivot() + point(100.0, 0.0)) < 1e-6

  bench.stretch(fossil, a, Strain.along(0.3, 1.25))
  expect gap(bench, fossil, 0) < 1e-6 and bench.pose(a).strain.roundness().is_near(0.64, 1e-6)
  for slab in 0..5 {
    expect slab == a or slab == b or bench.pose(slab) == laid_out(fossil).pose(slab)
  }
}

test "the least move, or a join that moves nothing, makes a bench look different" {
  fossil = five_slabs()
  still = laid_out(fossil)
  for move in 0..5 {
    var bench = copy still
    match move {
      0 => bench.slide(4, point(0.0, 0.1))
      1 => bench.turn(4, 1)
      2 => bench.stretch(fossil, 4, Strain { upright: 0.001 })
      3 => bench.stretch(fossil, 4, Strain { slanted: 0.001 })
      else => bench.merge(fossil, fossil.seams[0].first, fossil.seams[0].second)
    }

    expect not bench.looks_like(still) and bench.looks_like(bench)
  }
}

test "stretches and a heading are enough to lay every slab where a player had it" (
  find: Find,
  pulls: [Strain; 9],
  facing: Heading,
) {
  fossil = Fossil(find)
  played = joined(fossil, pulls[..fossil.slabs.size], facing: facing)
  var rebuilt = Bench.whole(fossil, played.shape().strains, facing)
  rebuilt.slide(0, played.pose(0).at - rebuilt.pose(0).at)
  for slab in 0..fossil.slabs.size {
    expect rebuilt.are_joined(0, slab) and rebuilt.pose(slab).looks_like(played.pose(slab))
  }
}
