// When two slabs are near enough to join. They needn't be in their true shapes, so a player is free
// to build a lopsided animal.
import ./bench { Bench }
import ./connection
import ./cracks { Seam }
import ./fossil { Fossil }
import ./heading { degree }
import ./plane { distance }
import ./pose { Pose }

const reach = 70.0
const most_twist = 24 * degree
const most_edge_angle = 24.0

// The rule, in README.md's figures: the two share a seam, the middles of its two edges are within
// 70 mm, and either their headings or those edges are within 24°.
pub spec fn fits(fossil: Fossil, bench: Bench, seam: Seam, moving: Int, staying: Int) -> Bool {
  (seam.first == moving and seam.second == staying
      or seam.first == staying and seam.second == moving)
    and 0 <= moving < bench.pieces.size
    and 0 <= staying < bench.pieces.size
    and 0 <= moving < fossil.slabs.size
    and 0 <= staying < fossil.slabs.size
    and not bench.are_joined(moving, staying)
    and distance(
      bench.place(fossil, moving, seam.middle),
      bench.place(fossil, staying, seam.middle),
    ) <= 70.0
    and (heading.between(bench.pose(moving).heading, bench.pose(staying).heading) <= 240
      or edge_angle(seam, bench.pose(seam.first), bench.pose(seam.second)) <= 24.0)
}

// How many degrees apart a seam's two edges run, on its first slab and its second. It's measured as
// the second slab sees it, so turning both can't change it even by a rounding error.
pub fn edge_angle(seam: Seam, first: Pose, second: Pose) -> F64 {
  twist = heading.rotation(heading.turned(first.heading, -second.heading))
  a = twist.apply(first.strain.matrix().apply(seam.span()))
  b = second.strain.matrix().apply(seam.span())
  a.cross(b).atan2(a.dot(b)).abs().to_degrees()
}

pub spec fn can_join(fossil: Fossil, bench: Bench, moving: Int, staying: Int) -> Bool {
  any seam in fossil.seams { fits(fossil, bench, seam, moving, staying) }
}

// Whether this slab's group fits another along this seam.
pub spec fn group_fits(fossil: Fossil, bench: Bench, slab: Int, seam: Seam) -> Bool {
  if not (0 <= slab < bench.pieces.size) { return false }

  (a, b) = (seam.first, seam.second)
  (fits(fossil, bench, seam, a, b) and bench.are_joined(slab, a))
    or (fits(fossil, bench, seam, b, a) and bench.are_joined(slab, b))
}

// How two slabs that meet are lined up, from worst to best. Slabs that face alike join first, since
// any other join turns a slab further, and could spoil theirs.
pub type Alignment = askew | by_edges | by_headings

// A seam whose two sides have been brought together.
pub data Meeting { seam: Seam, moving: Int, staying: Int, alignment: Alignment }

pub fn Meeting.is_lined_up(self) -> Bool { @alignment != :askew }

// The best meeting between this slab's group and any other.
pub fn meeting(fossil: Fossil, bench: Bench, slab: Int) -> Meeting? {
  claim (result is some(it) and it.is_lined_up())
    == any seam in fossil.seams { group_fits(fossil, bench, slab, seam) }
  claim if result is some(it) and it.is_lined_up() {
    can_join(fossil, bench, it.moving, it.staying) and bench.are_joined(slab, it.moving)
  }

  var best: Meeting? = none
  for seam in fossil.seams {
    found = meeting_at(fossil, bench, slab, seam) else continue
    if best is some(it) and not found.is_better_than(it) { continue }
    best = found
  }

  best
}

fn Meeting.is_better_than(self, other: Meeting) -> Bool {
  if @alignment == other.alignment { return @seam.length > other.seam.length }
  Int(@alignment) > Int(other.alignment)
}

fn meeting_at(fossil: Fossil, bench: Bench, slab: Int, seam: Seam) -> Meeting? {
  claim (result is some(it) and it.is_lined_up()) == group_fits(fossil, bench, slab, seam)
  claim if result is some(it) and it.is_lined_up() {
    fits(fossil, bench, seam, it.moving, it.staying) and bench.are_joined(slab, it.moving)
  }

  holds_first = bench.are_joined(slab, seam.first)
  if holds_first == bench.are_joined(slab, seam.second) { return none }

  (moving, staying) = if holds_first {
    (seam.first, seam.second)
  } else {
    (seam.second, seam.first)
  }

  gap = distance(
    bench.place(fossil, moving, seam.middle),
    bench.place(fossil, staying, seam.middle),
  )
  if gap.is_nan() or gap > reach { return none }

  alignment = alignment_at(seam, bench.pose(seam.first), bench.pose(seam.second))
  Meeting { seam, moving, staying, alignment }
}

fn alignment_at(seam: Seam, first: Pose, second: Pose) -> Alignment {
  if heading.between(first.heading, second.heading) <= most_twist { return :by_headings }
  if edge_angle(seam, first, second) <= most_edge_angle { :by_edges } else { :askew }
}

// Nothing has come apart, and every new join is to this slab's group.
pub spec fn only_grew(before: Bench, after: Bench, slab: Int) -> Bool {
  after.pieces.size == before.pieces.size and every a in 0..after.pieces.size {
    every b in 0..after.pieces.size {
      if before.are_joined(a, b) {
        after.are_joined(a, b)
      } else {
        not after.are_joined(a, b) or (0 <= slab < after.pieces.size and after.are_joined(slab, a))
      }
    }
  }
}

// Joins a slab to every neighbor that it's lined up with, and returns whether there were any.
pub fn join(fossil: Fossil, edit bench: Bench, slab: Int) -> Bool {
  // Joining never corrects a slab's shape for the player.
  claim identical(bench.shape().strains, old bench.shape().strains)

  // It joins just when something fits, and goes on until nothing does.
  claim result == any seam in fossil.seams { group_fits(fossil, old bench, slab, seam) }
  claim result or identical(bench, old bench)
  claim every seam in fossil.seams { not group_fits(fossil, bench, slab, seam) }
  claim only_grew(old bench, bench, slab)
  claim terminates

  var has_joined = false
  while meeting(fossil, bench, slab) is some(found) and found.is_lined_up() {
    invariant has_joined or identical(bench, old bench)

    // Each merge brings at least one more slab into the group.
    decreases outsiders(bench, slab, bench.pieces.size)

    spec before = bench
    bench.merge(fossil, found.moving, found.staying)
    proof fewer_outsiders(before, bench, slab, found.staying, bench.pieces.size)
    has_joined = true
  }

  has_joined
}

// No order of joins leads to a dead end.
pub proof fn a_seam_is_always_left(fossil: Fossil, bench: Bench) {
  require bench.pieces.size == fossil.slabs.size, not bench.is_in_one_piece()

  claim any seam in fossil.seams { not bench.are_joined(seam.first, seam.second) }

  prove not connection.are_closed(fossil.seams, bench.shape().groups)
}

// How many of the first `count` slabs aren't joined to this one.
spec fn outsiders(bench: Bench, slab: Int, count: Int) -> Int {
  claim result >= 0

  if not (0 < count <= bench.pieces.size and 0 <= slab < bench.pieces.size) { return 0 }
  outsiders(bench, slab, count - 1) + Int(not bench.are_joined(slab, count - 1))
}

proof fn fewer_outsiders(before: Bench, after: Bench, slab: Int, added: Int, count: Int) {
  require before.pieces.size == after.pieces.size, 0 <= count <= after.pieces.size
  require 0 <= slab < after.pieces.size, 0 <= added < after.pieces.size
  require not before.are_joined(slab, added), after.are_joined(slab, added)
  require every it in 0..after.pieces.size {
    not before.are_joined(slab, it) or after.are_joined(slab, it)
  }

  claim outsiders(after, slab, count) + Int(added < count) <= outsiders(before, slab, count)

  if count > 0 { fewer_outsiders(before, after, slab, added, count - 1) }
}
