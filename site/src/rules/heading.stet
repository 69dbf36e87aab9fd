// Which way a slab faces. Headings are whole numbers, so turning never builds up rounding errors.
import math { tau }
import ./plane { Matrix, limited, point }

// Headings count tenths of a degree, clockwise.
pub const degree = 10
pub const full_turn = 360 * degree

pub type Heading = Int where 0 <= it < full_turn

pub fn turned(heading: Heading, amount: Int) -> Heading {
  (heading + amount.floor_mod(full_turn)) % full_turn
}

// How far apart two headings are, by the shorter way round.
pub fn between(a: Heading, b: Heading) -> Int {
  claim 0 <= result <= full_turn / 2
  claim turned(a, result) == b or turned(b, result) == a

  min((a - b).abs(), full_turn - (a - b).abs())
}

pub proof fn turning_both_keeps_the_angle(a: Heading, b: Heading, amount: Int) {
  claim between(turned(a, amount), turned(b, amount)) == between(a, b)
}

pub fn from_radians(angle: F64) -> Heading {
  (angle.floor_mod(tau) / tau * F64(full_turn)).round().to_int_clamped(0, full_turn) % full_turn
}

pub fn radians(heading: Heading) -> F64 { F64(heading) / F64(full_turn) * tau }

// The cosine and the sine come from the tangent of half the angle, since the sum of their squares
// is then 1 by algebra alone, whatever `tan` returns.
pub fn rotation(heading: Heading) -> Matrix {
  claim (result.area_factor() - 1.0).abs() <= 1e-13
  claim result.is_within(1.001)

  is_backward = 90 * degree < heading < 270 * degree
  forward = if is_backward { turned(heading, 180 * degree) } else { heading }
  slope = limited((radians(forward) / 2.0).tan(), 1.0)
  cos = (1.0 - slope * slope) / (1.0 + slope * slope)
  sin = 2.0 * slope / (1.0 + slope * slope)
  if is_backward { return Matrix { x: point(-cos, -sin), y: point(sin, -cos) } }
  Matrix { x: point(cos, sin), y: point(-sin, cos) }
}

test "a rotation agrees with the cosine and the sine" (heading: Heading) {
  angle = (F64(heading) / 10.0).to_radians()
  expect plane.distance(rotation(heading).x, plane.direction(angle)) < 1e-12
  expect from_radians(angle) == heading and from_radians(angle - tau) == heading
}

// The proof in turning.stet rests on this.
test "one turn after another is the turn by their sum, for every pair of headings" {
  set_time_limit(120s)
  rotations = List.filled_by(full_turn, heading => rotation(heading))
  var worst = 0.0
  for a, first in rotations {
    for b, second in rotations {
      (whole, both) = (rotations[turned(a, b)], second.after(first))
      worst = max(worst, (whole.x - both.x).length() + (whole.y - both.y).length())
    }
  }

  expect worst <= 1e-12 and plane.distance(rotations[900].x, point(0.0, 1.0)) <= 1e-12
}
