// Where joined slabs come to rest, when their edges may not quite fit.
import ./bench { Bench }
import ./fossil { Fossil }
import ./plane { Point }

// Over and over, each slab moves to the average of where its seams would have it.
pub fn settled_places(bench: Bench, fossil: Fossil, anchor: Int) -> List<Point> {
  var places = bench.pieces.map(it => it.pose.at)
  members = bench.group_of(anchor)
  links = members.map(slab => links_of(bench, fossil, slab))
  for _ in 0..150 {
    for i, slab in members {
      var total = plane.point(0.0, 0.0), weight = 0.0
      for link in links[i] {
        total += (places[link.neighbor] + link.offset) * link.weight
        weight += link.weight
      }

      if weight > 0.0 { places[slab] = total / weight }
    }
  }

  drift = places[anchor] - bench.pose(anchor).at
  for slab in members { places[slab] -= drift }

  places
}

// A seam is closed when a slab's pivot is at `offset` from its neighbor's.
type Link { neighbor: Int, offset: Point, weight: F64 }

fn links_of(bench: Bench, fossil: Fossil, slab: Int) -> List<Link> {
  fossil.seams.filter_map(seam => {
    neighbor = try seam.across_from(slab)
    if not bench.are_joined(slab, neighbor) { return none }

    theirs = bench.place(fossil, neighbor, seam.middle) - bench.pose(neighbor).at
    ours = bench.place(fossil, slab, seam.middle) - bench.pose(slab).at
    Link { neighbor, offset: theirs - ours, weight: seam.length + 1.0 }
  })
}
