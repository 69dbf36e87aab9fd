// Proofs that turning the whole bench changes no join. Nothing here runs.
import ./bench { Bench }
import ./cracks { Seam }
import ./fossil { Fossil }
import ./heading { Heading, rotation, turned }
import ./joining
import ./plane { Matrix, Point, distance, point }
import ./pose { Pose }

// Two slabs that fit, with a hundredth of a millimeter to spare, fit however far both are turned.
pub proof fn a_fit_survives_turning(
  fossil: Fossil,
  before: Bench,
  after: Bench,
  amount: Heading,
  seam: Seam,
  a: Int,
  b: Int,
) {
  require joining.fits(fossil, before, seam, a, b)
  require distance(before.place(fossil, a, seam.middle), before.place(fossil, b, seam.middle))
    <= 69.99
  require after.pieces.size == before.pieces.size, not after.are_joined(a, b)
  require is_turned(before.pose(a), after.pose(a), amount),
    is_turned(before.pose(b), after.pose(b), amount)
  require is_within(seam.middle - fossil.slabs[a].pivot(), 1e4),
    is_within(seam.middle - fossil.slabs[b].pivot(), 1e4)

  claim joining.fits(fossil, after, seam, a, b)

  // Each edge's middle turns with the bench, so the gap between them turns and keeps its length.
  (from, to) = (before.place(fossil, a, seam.middle), before.place(fossil, b, seam.middle))
  (new_from, new_to) = (after.place(fossil, a, seam.middle), after.place(fossil, b, seam.middle))
  pose_turns(before.pose(a), after.pose(a), amount, seam.middle - fossil.slabs[a].pivot())
  pose_turns(before.pose(b), after.pose(b), amount, seam.middle - fossil.slabs[b].pivot())
  gap_turns(amount, from, to, new_from, new_to)
}

// Whether a slab within a kilometer of the origin has been turned about it, and nothing more.
pub spec fn is_turned(before: Pose, after: Pose, amount: Heading) -> Bool {
  identical(after.strain, before.strain)
    and after.heading == turned(before.heading, amount)
    and is_within(before.at, 1e6)
    and is_within(after.at, 3e6)
    and are_near(after.at, rotation(amount).apply(before.at), 1e-6)
    // The prover can't follow `tan`, so heading.stet tests this for every pair of headings.
    and are_alike(rotation(after.heading), rotation(amount).after(rotation(before.heading)), 1e-12)
}

proof fn gap_turns(amount: Heading, a: Point, b: Point, c: Point, d: Point) {
  require is_within(a, 2e6), is_within(b, 2e6), is_within(c, 5e6), is_within(d, 5e6)
  require are_near(c, rotation(amount).apply(a), 1e-5), are_near(d, rotation(amount).apply(b), 1e-5)
  require distance(a, b) <= 69.99

  claim distance(c, d) <= 70.0

  difference_turns(rotation(amount), a, b, c, d)
  short_line_turns(rotation(amount), a - b, c - d)
}

spec fn is_within(spot: Point, limit: F64) -> Bool {
  spot.x.abs() <= limit and spot.y.abs() <= limit
}

spec fn are_near(a: Point, b: Point, limit: F64) -> Bool {
  (a.x - b.x).abs() <= limit and (a.y - b.y).abs() <= limit
}

spec fn are_alike(a: Matrix, b: Matrix, limit: F64) -> Bool {
  are_near(a.x, b.x, limit) and are_near(a.y, b.y, limit)
}

spec fn is_rotation(turn: Matrix) -> Bool {
  turn.is_within(1.001)
    and identical(turn.y, point(-turn.x.y, turn.x.x))
    and (turn.area_factor() - 1.0).abs() <= 1e-13
}

proof fn pose_turns(before: Pose, after: Pose, amount: Heading, offset: Point) {
  require is_turned(before, after, amount), is_within(offset, 1e4)

  claim are_near(after.place(offset), rotation(amount).apply(before.place(offset)), 1e-5)
  claim is_within(before.place(offset), 2e6) and is_within(after.place(offset), 5e6)

  maps_compose(
    rotation(amount),
    rotation(before.heading),
    before.strain.matrix(),
    rotation(after.heading),
  )
  place_turns(rotation(amount), before.matrix(), after.matrix(), before.at, after.at, offset)
}

proof fn maps_compose(a: Matrix, b: Matrix, c: Matrix, both: Matrix) {
  require a.is_within(1.001), b.is_within(1.001), both.is_within(1.001), c.is_within(2.5)
  require are_alike(both, a.after(b), 1e-12)

  claim are_alike(both.after(c), a.after(b.after(c)), 1e-10)
  claim both.after(c).is_within(5.1) and b.after(c).is_within(5.1)
}

proof fn place_turns(
  turn: Matrix,
  before: Matrix,
  after: Matrix,
  at: Point,
  moved: Point,
  offset: Point,
) {
  require turn.is_within(1.001), before.is_within(5.1), after.is_within(5.1)
  require is_within(at, 1e6), is_within(moved, 3e6), is_within(offset, 1e4)
  require are_alike(after, turn.after(before), 1e-10), are_near(moved, turn.apply(at), 1e-6)

  claim are_near(moved + after.apply(offset), turn.apply(at + before.apply(offset)), 1e-5)
  claim is_within(at + before.apply(offset), 2e6) and is_within(moved + after.apply(offset), 5e6)
}

proof fn difference_turns(turn: Matrix, a: Point, b: Point, c: Point, d: Point) {
  require turn.is_within(1.001),
    is_within(a, 2e6),
    is_within(b, 2e6),
    is_within(c, 5e6),
    is_within(d, 5e6)
  require are_near(c, turn.apply(a), 1e-5), are_near(d, turn.apply(b), 1e-5)

  claim are_near(c - d, turn.apply(a - b), 3e-5)
}

proof fn short_line_turns(turn: Matrix, line: Point, moved: Point) {
  require is_rotation(turn), is_within(line, 1e7), is_within(moved, 2e7)
  require line.length() <= 69.99, are_near(moved, turn.apply(line), 3e-5)

  claim moved.length() <= 70.0

  near_line_is_short(turn.apply(line), moved)
}

proof fn near_line_is_short(line: Point, moved: Point) {
  require is_within(line, 143.0), is_within(moved, 2e7), are_near(moved, line, 3e-5)
  require line.length_squared() <= 4898.8

  claim moved.length() <= 70.0
}
