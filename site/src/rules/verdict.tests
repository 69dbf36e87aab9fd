import ./fossil { Find, Number }
import ./heading { Heading }
import ./helpers { five_slabs, laid_out }
import ./joining
import ./unpacking

fn all_strained(strain: Strain) -> Shape {
  Shape { strains: List.filled(5, strain), groups: List.filled(5, 2) }
}

test "the true shape is accepted once it's joined, whichever way it faces" (
  find: Find,
  facing: Heading,
) {
  fossil = Fossil(find)
  var bench = laid_out(fossil, facing: facing)
  expect not judge(fossil, bench.shape()).is_accepted()
  _ = joining.join(fossil, edit bench, 0)
  verdict = judge(fossil, bench.shape())
  expect verdict.is_accepted() and verdict.accuracy() == 100
}

test "a fossil that's joined as it came isn't accepted" (find: Find) {
  fossil = Fossil(find)
  strains = unpacking.unpack(fossil, 1.0).shape().strains
  verdict = judge(fossil, Shape { strains, groups: strains.map(_ => 0) })
  expect verdict.is_whole() and verdict.round_count() == 0 and not verdict.is_accepted()
}

test "each shell's figure is its own slab's, and groups are counted however they're numbered" {
  strains = [1.0, 1.25, 2.0, 1.0, 1.1].map(factor => Strain.along(1.0, factor))
  verdict = judge(five_slabs(), Shape { strains, groups: [4, -1, 4, 9, -1] })
  expect verdict.shells == [100, 64, 25, 100, 83] and verdict.group_count == 3
}

test "wings that match aren't enough, if the shells are oval" {
  verdict = judge(five_slabs(), all_strained(Strain.along(0.0, 1.25)))
  expect verdict.shells == [64, 64, 64, 64, 64]
  expect verdict.matched_count() == 4 and not verdict.is_accepted()
}

test "round shells aren't enough, if the wings differ" {
  // The forearms slope at 28 to 42 degrees, so this lengthens one and shortens the other.
  verdict = judge(five_slabs(), all_strained(Strain.along(0.785, 1.025)))
  expect verdict.shells == [95, 95, 95, 95, 95]
  expect verdict.pairs[1].left > verdict.pairs[1].right and not verdict.is_accepted()
}

test "each wing bone is measured through the stretch of its slabs" {
  fossil = five_slabs()
  species = fossil.species
  unstrained = judge(fossil, all_strained(Strain {})).pairs
  expect unstrained[0].left.is_near(species.arm_length, 1e-6)
  expect unstrained[3].right.is_near(species.finger_length, 1e-6)

  along_right_arm = Strain.along((16.0 + 14.0 * species.fold).to_radians(), 1.5)
  upper_arms = judge(fossil, all_strained(along_right_arm)).pairs[0]
  expect upper_arms.right.is_near(1.5 * species.arm_length, 1e-6)
  expect upper_arms.left < 1.35 * species.arm_length
}

test "95% round and 97% alike are enough, and a point less of either is a fault" {
  pairs = [
    Measurement { pair: :forearm, left: 97.0, right: 100.0 },
    Measurement { pair: :hand, left: 100.0, right: 96.0 },
  ]
  verdict = Verdict { group_count: 1, shells: [95, 94, 100], pairs }
  expect verdict.oval_slabs() == [1] and verdict.unmatched_pairs() == [Pair.hand]
  expect verdict.accuracy() == 96
  expect Verdict { group_count: 1, shells: [95], pairs: pairs[..1] }.is_accepted()
}

test "Bone Bed's roundness is that of its three shells, whatever the bare slabs' is" {
  fossil = Fossil(Find { quarry: :bed, number: 1 })
  strains = fossil.slabs.map(it => Strain.along(0.0, if it.is_bare() { 1.5 } else { 1.01 }))
  verdict = judge(fossil, Shape { strains, groups: List.filled(5, 0) })
  expect verdict.shells.filter_map(it => it) == [98, 98, 98] and verdict.accuracy() == 98
  expect verdict.round_count() == 3 and verdict.oval_slabs().is_empty()
}

// The twins are stretched to suit the bare slab, as far as their shells allow.
test "a bare slab that's over 15% out never matches its twins" (
  number: Number,
  angle: u8,
  more: u8,
) {
  fossil = Fossil(Find { quarry: :bed, number })
  for bare, slab in fossil.slabs {
    if not slab.is_bare() { continue }

    var strains = List.filled(5, Strain.along(F64(angle), 1.0286))
    strains[bare] = Strain.along(F64(angle), 1.1501 + 0.85 * (F64(more) / 255.0).powi(2))
    verdict = judge(fossil, Shape { strains, groups: List.filled(5, 0) })
    expect verdict.round_count() == 3
    expect slab.clue_bones().any(it => verdict.unmatched_pairs().has(it.pair))
  }
}
