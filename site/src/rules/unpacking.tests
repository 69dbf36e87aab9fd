import ./fossil { Find }

test "every slab arrives plainly squeezed, each in its own direction" (find: Find) {
  strains = unpack(Fossil(find), 1.5).shape().strains
  for i, strain in strains {
    expect 0.4 < strain.roundness() < 0.7
    for other in strains[..i] {
      (a, b) = (point(strain.upright, strain.slanted), point(other.upright, other.slanted))

      // A strain's two parts go round at twice the angle of its direction.
      expect (a.dot(b) / (a.length() * b.length())).acos().to_degrees() / 2.0 > 19.9
    }
  }
}

test "no slab arrives on top of another, or joined to one" (find: Find, is_tall: Bool) {
  fossil = Fossil(find)
  bench = unpack(fossil, if is_tall { 0.6 } else { 1.6 })
  boxes = List.filled_by(fossil.slabs.size, slab => Bounds.round(bench.outline(fossil, slab)))
  for i, a in boxes {
    expect bench.group_of(i) == [i]
    for b in boxes[..i] {
      expect a.high.x < b.low.x or b.high.x < a.low.x or a.high.y < b.low.y or b.high.y < a.low.y
    }
  }
}
