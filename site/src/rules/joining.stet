// When two slabs are near enough to join. Their shapes don't come into it, so a player is free to
// build a lopsided animal.
import ./bench { Bench }
import ./cracks { Seam }
import ./fossil { Fossil }
import ./heading { degree }
import ./plane { distance }

const reach = 70.0
const most_twist = 24 * degree

// A seam whose two sides have been brought together.
pub data Meeting { seam: Seam, moving: Int, staying: Int, is_lined_up: Bool }

// The best meeting between this slab's group and any other.
pub fn meeting(fossil: Fossil, bench: Bench, slab: Int) -> Meeting? {
  meetings = fossil.seams.filter_map(seam => meeting_at(fossil, bench, slab, seam))
  meetings.max_by(it => (it.is_lined_up, it.seam.length))
}

fn meeting_at(fossil: Fossil, bench: Bench, slab: Int, seam: Seam) -> Meeting? {
  holds_first = bench.are_joined(slab, seam.first)
  if holds_first == bench.are_joined(slab, seam.second) { return none }

  (moving, staying) = if holds_first {
    (seam.first, seam.second)
  } else {
    (seam.second, seam.first)
  }

  gap = distance(
    bench.place(fossil, moving, seam.middle),
    bench.place(fossil, staying, seam.middle),
  )
  if gap > reach { return none }

  twist = heading.between(bench.pose(moving).heading, bench.pose(staying).heading)
  Meeting { seam, moving, staying, is_lined_up: twist <= most_twist }
}

// Joins a slab to every neighbor that it's lined up with, and returns whether there were any.
pub fn join(fossil: Fossil, edit bench: Bench, slab: Int) -> Bool {
  // Joining never corrects a slab's shape for the player.
  claim identical(bench.shape().strains, old bench.shape().strains)

  var has_joined = false
  while meeting(fossil, bench, slab) is some(found) and found.is_lined_up {
    bench.merge(fossil, found.moving, found.staying)
    has_joined = true
  }

  has_joined
}
