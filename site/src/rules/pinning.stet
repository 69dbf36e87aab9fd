// Whether the lengths of a few bones give away the stretch of the slab that they lie on.
//
// Two bones often don't. Nearly parallel ones say little about the way across them, a slant hardly
// changes ones that are at right angles, and two that are 60° apart have their true lengths again
// once they've been pulled to 120°. So this searches every stretch for one that would fool a
// player.
import ./heading
import ./plane { Bounds, Matrix, Point, point }
import ./pose { Pose }

// A twin on round slabs is within 3% of its true length, and a bone matches it at 96.5%. So a
// matched bone is from 0.936 to 1.0674 times its true length. These are the squares.
const least_square = 0.876
const most_square = 1.1394

// The swell of a slab that's nearly 15% too long, and of one that's just past the limit.
const fair_swell = 1.039
const most_swell = 2.126

// The search gives up at boxes that are 0.002 wide.
const most_halvings = 22

// What a stretch does to the square of a length. `swell` is what that's multiplied by on average,
// and `skew` is how that varies with the line's direction. Since areas are kept, the skew decides
// the swell.
data Stretch { skew: Point, swell: F64 }

fn Stretch.square_of(self, line: Point) -> F64 {
  @swell + @skew.x * (line.x * line.x - line.y * line.y) + @skew.y * (2.0 * line.x * line.y)
}

// Each line has a length of 1, and lies along a bone in the true fossil.
pub fn pin_down(lines: [Point]) -> Bool {
  claim if result {
    every it: Stretch { not it.fools(lines) }
  }

  is_clear(lines, Bounds { low: point(-2.0, -2.0), high: point(2.0, 2.0) }, most_halvings)
}

// Whether no stretch whose skew is in this box is both too strong and matched along every line.
fn is_clear(lines: [Point], box: Bounds, halvings: Int) -> Bool {
  claim if result {
    every it: Stretch { not (holds(box, it.skew) and it.fools(lines)) }
  }

  claim terminates
  decreases halvings

  if is_plainly_clear(lines, box) { return true }
  if halvings <= 0 { return false }

  middle = box.center()
  (high, low) = if halvings % 2 == 0 {
    (point(middle.x, box.high.y), point(middle.x, box.low.y))
  } else {
    (point(box.high.x, middle.y), point(box.low.x, middle.y))
  }

  is_clear(lines, Bounds { ..box, high }, halvings - 1)
    and is_clear(lines, Bounds { ..box, low }, halvings - 1)
}

fn is_plainly_clear(lines: [Point], box: Bounds) -> Bool {
  claim if result {
    every it: Stretch { not (holds(box, it.skew) and it.fools(lines)) }
  }

  (middle, drift) = (middle_of(box), drift_in(box))
  is_plain = is_out_of_range(middle, drift) or lines.any(line => gives_away(line, middle, drift))
  prove every it: Stretch { not (is_plain and holds(box, it.skew) and it.fools(lines)) } by {
    if holds(box, it.skew) and it.fools(lines) { near_the_middle(lines, it, box) }
  }

  is_plain
}

fn middle_of(box: Bounds) -> Stretch {
  skew = (box.low + box.high) / 2.0
  Stretch { skew, swell: (1.0 + skew.length_squared()).sqrt() }
}

// Within a box, the swell is at most this far from the middle's, and a square twice as far.
fn drift_in(box: Bounds) -> F64 { (box.size().x + box.size().y) / 2.0 + 1e-6 }

fn is_out_of_range(middle: Stretch, drift: F64) -> Bool {
  middle.swell + drift < fair_swell or middle.swell - drift > most_swell
}

fn gives_away(line: Point, middle: Stretch, drift: F64) -> Bool {
  not (least_square - 2.0 * drift <= middle.square_of(line) <= most_square + 2.0 * drift)
}

// If lines pass the search, and each is from 0.936 to 1.0674 times its true length, then their slab
// is within 15% of its true length in every direction. These lengths are squared.
pub proof fn bones_are_clue_enough(lines: [Point], pose: Pose, line: Point) {
  require pin_down(lines), plane.is_unit(line)
  require every it in lines {
    plane.is_unit(it) and 0.87609 <= pose.matrix().apply(it).length_squared() <= 1.13935
  }

  claim 0.85 * 0.85 <= pose.matrix().apply(line).length_squared() <= 1.15 * 1.15

  matrix = pose.matrix()
  plane.turning_keeps_the_spread(heading.rotation(pose.heading), pose.strain.matrix())
  is_a_stretch(matrix)
  prove every it in lines {
    least_square <= stretch_of(matrix).square_of(it) <= most_square
  } by {
    squares_agree(matrix, it)
  }

  prove not stretch_of(matrix).fools(lines)
  prove matrix.spread() <= 2.0781
  plane.lengths_are_limited(matrix, line)
}

spec fn Stretch.keeps_areas(self) -> Bool {
  @skew.x.abs() <= 2.0
    and @skew.y.abs() <= 2.0
    and 0.0 <= @swell <= 3.1
    and (@swell * @swell - 1.0 - @skew.length_squared()).abs() <= 1e-9
}

// Whether it's too strong, and yet leaves every line matched.
spec fn Stretch.fools(self, lines: [Point]) -> Bool {
  @keeps_areas() and fair_swell <= @swell <= most_swell and every line in lines {
    plane.is_unit(line) and least_square <= @square_of(line) <= most_square
  }
}

spec fn holds(box: Bounds, skew: Point) -> Bool {
  -2.0 <= box.low.x <= skew.x <= box.high.x <= 2.0
    and -2.0 <= box.low.y <= skew.y <= box.high.y <= 2.0
}

spec fn gap(a: Stretch, b: Stretch) -> F64 {
  (a.skew.x - b.skew.x).abs() + (a.skew.y - b.skew.y).abs()
}

spec fn stretch_of(matrix: Matrix) -> Stretch {
  skew =
    point((matrix.x.length_squared() - matrix.y.length_squared()) / 2.0, matrix.x.dot(matrix.y))
  Stretch { skew, swell: matrix.spread() / 2.0 }
}

proof fn is_a_stretch(matrix: Matrix) {
  require matrix.is_within(5.1),
    (matrix.area_factor() - 1.0).abs() <= 1e-11,
    matrix.spread() <= 4.25 + 1e-10

  claim stretch_of(matrix).keeps_areas()

  (it, area) = (stretch_of(matrix), matrix.area_factor())
  prove (it.swell * it.swell - it.skew.length_squared() - area * area).abs() <= 1e-10
}

proof fn squares_agree(matrix: Matrix, line: Point) {
  require matrix.is_within(5.1), plane.is_unit(line)

  claim (stretch_of(matrix).square_of(line) - matrix.apply(line).length_squared()).abs() <= 1e-9
}

// A box that holds a stretch that fools is never passed over.
proof fn near_the_middle(lines: [Point], it: Stretch, box: Bounds) {
  require holds(box, it.skew), it.fools(lines)

  claim not is_out_of_range(middle_of(box), drift_in(box))
  claim every line in lines { not gives_away(line, middle_of(box), drift_in(box)) }

  middle = middle_of(box)
  prove middle.keeps_areas()
  prove gap(it, middle) + 5e-7 <= drift_in(box) <= 5.0
  swells_are_near(it, middle)
  prove every line in lines { not gives_away(line, middle, drift_in(box)) } by {
    squares_are_near(it, middle, line, drift_in(box))
  }
}

// The difference of the swells' squares is that of the skews', and a swell is more than its skew.
proof fn swells_are_near(a: Stretch, b: Stretch) {
  require a.keeps_areas(), b.keeps_areas()

  claim (a.swell - b.swell).abs() <= gap(a, b) + 1e-7

  (sum, apart, both) = (a.swell + b.swell, a.skew - b.skew, a.skew + b.skew)
  swell_is_most(a)
  swell_is_most(b)
  prove ((a.swell - b.swell) * sum - apart.x * both.x - apart.y * both.y).abs() <= 3e-9
  product_is_limited(apart.x, both.x, sum)
  product_is_limited(apart.y, both.y, sum)
  quotient_is_limited(a.swell - b.swell, apart.x.abs(), apart.y.abs(), sum)
}

proof fn swell_is_most(it: Stretch) {
  require it.keeps_areas()

  claim it.swell >= 0.99
    and it.skew.x.abs() + 0.01 <= it.swell
    and it.skew.y.abs() + 0.01 <= it.swell
}

proof fn product_is_limited(a: F64, b: F64, limit: F64) {
  require a.abs() <= 4.0, b.abs() <= limit <= 7.0

  claim (a * b).abs() <= a.abs() * limit + 1e-12
}

proof fn quotient_is_limited(a: F64, x: F64, y: F64, sum: F64) {
  require a.abs() <= 4.0, 0.0 <= x <= 4.0, 0.0 <= y <= 4.0, 1.0 <= sum <= 7.0
  require (a * sum).abs() <= x * sum + y * sum + 1e-8

  claim a.abs() <= x + y + 5e-8
}

proof fn squares_are_near(a: Stretch, b: Stretch, line: Point, drift: F64) {
  require a.keeps_areas(), b.keeps_areas(), plane.is_unit(line)
  require (a.swell - b.swell).abs() <= gap(a, b) + 1e-7, gap(a, b) + 5e-7 <= drift <= 5.0
  require least_square <= a.square_of(line) <= most_square

  claim not gives_away(line, b, drift)

  (upright, slanted) = (line.x * line.x - line.y * line.y, 2.0 * line.x * line.y)
  terms_are_near(a.skew.x, b.skew.x, upright)
  terms_are_near(a.skew.y, b.skew.y, slanted)
  sums_are_near(
    a.swell,
    point(a.skew.x * upright, a.skew.y * slanted),
    b.swell,
    point(b.skew.x * upright, b.skew.y * slanted),
    point((a.skew.x - b.skew.x).abs(), (a.skew.y - b.skew.y).abs()),
    drift,
  )
}

proof fn terms_are_near(a: F64, b: F64, share: F64) {
  require a.abs() <= 2.0, b.abs() <= 2.0, share.abs() <= 1.0 + 1e-11

  claim (a * share - b * share).abs() <= (a - b).abs() + 1e-9
  claim (a * share).abs() <= 3.0 and (b * share).abs() <= 3.0

  product_is_limited(a - b, share, 1.0 + 1e-11)
}

proof fn sums_are_near(a: F64, to_a: Point, b: F64, to_b: Point, gaps: Point, drift: F64) {
  require 0.0 <= a <= 3.1, 0.0 <= b <= 3.1, 0.0 <= gaps.x <= 4.0, 0.0 <= gaps.y <= 4.0
  require to_a.x.abs() <= 3.0, to_a.y.abs() <= 3.0, to_b.x.abs() <= 3.0, to_b.y.abs() <= 3.0
  require (to_a.x - to_b.x).abs() <= gaps.x + 1e-9, (to_a.y - to_b.y).abs() <= gaps.y + 1e-9
  require (a - b).abs() <= gaps.x + gaps.y + 1e-7, gaps.x + gaps.y + 5e-7 <= drift <= 5.0
  require least_square <= a + to_a.x + to_a.y <= most_square

  claim least_square - 2.0 * drift <= b + to_b.x + to_b.y <= most_square + 2.0 * drift
}
