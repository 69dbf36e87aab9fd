// Whether the lengths of a few bones give away the stretch of the slab that they lie on.
//
// Two bones often don't. Nearly parallel ones say little about the way across them, a slant hardly
// changes ones that are at right angles, and two that are 60° apart have their true lengths again
// once they've been pulled to 120°. So this searches every stretch for one that would fool a
// player.
import ./plane { Bounds, Point, point }

// A twin on round slabs is within 3% of its true length, and a bone matches it at 96.5%. So a
// matched bone is from 0.936 to 1.0674 times its true length. These are the squares.
const least_square = 0.876
const most_square = 1.1394

// The swell of a slab that's nearly 15% too long, and of one that's just past the limit.
const fair_swell = 1.039
const most_swell = 2.126

// The search gives up at boxes that are 0.002 wide.
const most_halvings = 22

// What a stretch does to the square of a length. `swell` is what that's multiplied by on average,
// and `skew` is how that varies with the line's direction. Since areas are kept, the skew decides
// the swell.
data Stretch { skew: Point, swell: F64 }

fn Stretch.square_of(self, line: Point) -> F64 {
  @swell + @skew.x * (line.x * line.x - line.y * line.y) + @skew.y * (2.0 * line.x * line.y)
}

// Each line has a length of 1, and lies along a bone in the true fossil.
pub fn pin_down(lines: [Point]) -> Bool {
  is_clear(lines, Bounds { low: point(-2.0, -2.0), high: point(2.0, 2.0) }, most_halvings)
}

// Whether no stretch whose skew is in this box is both too strong and matched along every line.
fn is_clear(lines: [Point], box: Bounds, halvings: Int) -> Bool {
  if is_plainly_clear(lines, box) { return true }
  if halvings <= 0 { return false }

  middle = box.center()
  (high, low) = if halvings % 2 == 0 {
    (point(middle.x, box.high.y), point(middle.x, box.low.y))
  } else {
    (point(box.high.x, middle.y), point(box.low.x, middle.y))
  }

  is_clear(lines, Bounds { ..box, high }, halvings - 1)
    and is_clear(lines, Bounds { ..box, low }, halvings - 1)
}

fn is_plainly_clear(lines: [Point], box: Bounds) -> Bool {
  (middle, drift) = (middle_of(box), drift_in(box))
  is_out_of_range(middle, drift) or lines.any(line => gives_away(line, middle, drift))
}

fn middle_of(box: Bounds) -> Stretch {
  skew = (box.low + box.high) / 2.0
  Stretch { skew, swell: (1.0 + skew.length_squared()).sqrt() }
}

// Within a box, the swell is at most this far from the middle's, and a square twice as far.
fn drift_in(box: Bounds) -> F64 { (box.size().x + box.size().y) / 2.0 + 1e-6 }

fn is_out_of_range(middle: Stretch, drift: F64) -> Bool {
  middle.swell + drift < fair_swell or middle.swell - drift > most_swell
}

fn gives_away(line: Point, middle: Stretch, drift: F64) -> Bool {
  not (least_square - 2.0 * drift <= middle.square_of(line) <= most_square + 2.0 * drift)
}
