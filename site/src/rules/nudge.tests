import ./bench { Shape }
import ./fossil { Find }
import ./helpers
import ./unpacking
import ./verdict

// Takes whichever stretch makes the shell rounder, until none does.
fn unsquash(fossil: Fossil, edit bench: Bench, slab: Int) {
  loop {
    before = bench.pose(slab).strain.roundness()
    for nudge in [Nudge.widen, Nudge.rise, Nudge.heighten, Nudge.fall] {
      var tried = copy bench
      nudge.apply(fossil, edit tried, slab)
      if tried.pose(slab).strain.roundness() > bench.pose(slab).strain.roundness() { bench = tried }
    }

    if bench.pose(slab).strain.roundness() == before { return }
  }
}

test "the four stretch buttons are enough to get any fossil accepted" (find: Find) {
  fossil = Fossil(find)
  var bench = unpacking.unpack(fossil, 1.0)
  for slab in 0..fossil.slabs.size { unsquash(fossil, edit bench, slab) }

  strains = bench.shape().strains
  expect verdict.judge(fossil, Shape { strains, groups: strains.map(_ => 0) }).is_accepted()
}

test "each stretch lengthens a slab in the direction that it names" {
  fossil = helpers.five_slabs()
  for (nudge, along) in [
    (Nudge.widen, point(1.0, 0.0)),
    (Nudge.rise, point(1.0, -1.0)),
    (Nudge.heighten, point(0.0, 1.0)),
    (Nudge.fall, point(1.0, 1.0)),
  ] {
    var bench = helpers.laid_out(fossil)
    nudge.apply(fossil, edit bench, 0)
    expect plane.distance(bench.pose(0).matrix().apply(along), along * 1.02) < 1e-9
  }
}
