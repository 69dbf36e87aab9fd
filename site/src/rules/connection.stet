// Whether the seams lead from every slab to every other. If they didn't, no player could finish.
import ./cracks { Seam }

// Each seam is between two of the slabs, and once they're all closed there's just one group.
pub spec fn holds_together(seams: [Seam], count: Int) -> Bool {
  (every seam in seams { 0 <= seam.first < seam.second < count }) and every groups: List<Int> {
    if groups.size == count and are_closed(seams, groups) {
      every group in groups { group == groups[0] }
    }
  }
}

pub spec fn are_closed(seams: [Seam], groups: [Int]) -> Bool {
  every seam in seams {
    0 <= seam.first < seam.second < groups.size and groups[seam.first] == groups[seam.second]
  }
}

// Spreads out from the first slab, across one seam after another.
pub fn connects(seams: [Seam], count: Size) -> Bool {
  claim if result { holds_together(seams, count) }

  if not seams.all(seam => 0 <= seam.first < seam.second < count) { return false }

  var is_reached = List.filled_by(count, slab => slab == 0)
  for _ in 0..count {
    invariant is_reached.size == count and are_with_the_first(is_reached, seams)

    for seam in seams {
      if is_reached[seam.first] or is_reached[seam.second] {
        is_reached[seam.first] = true
        is_reached[seam.second] = true
      }
    }
  }

  is_reached.all(it => it)
}

spec fn are_with_the_first(is_reached: [Bool], seams: [Seam]) -> Bool {
  every groups: List<Int> {
    if groups.size == is_reached.size and are_closed(seams, groups) {
      every slab in 0..groups.size { not is_reached[slab] or groups[slab] == groups[0] }
    }
  }
}
