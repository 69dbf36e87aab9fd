import ./creature { end_of }
import ./helpers { five_slabs }
import ./plane { distance }
import ./strain { Strain }

const screen = point(900.0, 700.0)

fn strained(angle: F64, factor: F64) -> Creature {
  Creature(five_slabs(), List.filled(5, Strain.along(angle, factor)))
}

// The joints of a wing at this moment of a flight, turned as the viewer sees them.
fn in_the_air(animal: Creature, wing: [Point], seconds: F64) -> List<Point3> {
  held = attitude(animal, Attitude { at: screen, scale: 0.5, yaw: 2.0 }, screen, seconds)
  flapped(wing, held).map(it => held.seen(it))
}

test "flapping keeps the length that the player gave each bone of each wing" (tenths: u16) {
  animal = strained(0.5, 1.4)
  for wing in [animal.left.wing, animal.right.wing] {
    joints = in_the_air(animal, wing, F64(tenths) / 10.0)
    expect joints.size == 9
    for i in 1..joints.size {
      expect (joints[i] - joints[i - 1]).length().is_near(distance(wing[i], wing[i - 1]), 1e-9)
    }
  }
}

test "a true animal's wings beat up and down together" {
  animal = strained(0.0, 1.0)
  var heights = List<F64>()
  for tenths in 0..30 {
    held = soaring(animal, screen, F64(tenths) / 10.0)
    (left, right) = (flapped(animal.left.wing, held)[8], flapped(animal.right.wing, held)[8])
    expect (right - vec3(-left.x, left.y, left.z)).length() < 1e-6 and right.x > 300.0
    heights.push(right.z)
  }

  expect heights.any(it => it > 100.0) and heights.any(it => it < -100.0)
}

test "the animal starts exactly where it lay on the bench" {
  animal = strained(0.0, 1.0)
  start =
    attitude(animal, Attitude { at: point(300.0, 200.0), scale: 0.5, yaw: pi / 2.0 }, screen, 0.0)
  for wing in [animal.left.wing, animal.right.wing] {
    (tip, drawn) = (end_of(wing), start.project(flapped(wing, start)[8]))
    expect distance(drawn, point(300.0 - 0.5 * tip.y, 200.0 + 0.5 * tip.x)) < 1e-6
  }
}

test "it flaps away until it's small, and never leaves the canvas" {
  animal = strained(0.785, 1.4)
  path = List.filled_by(300, i => soaring(animal, screen, F64(i) / 10.0))
  expect path.all(it => 0.0 < it.at.x < screen.x and 0.0 < it.at.y < screen.y)
  expect path[160].scale < 0.15 * path[50].scale
}

test "a balanced animal flies level, and a lopsided one dips its shorter wing" {
  expect soaring(strained(0.0, 1.0), screen, 5.0).roll.abs() < 1e-6

  short_left = strained(0.785, 1.4)
  rolls = List.filled_by(40, i => soaring(short_left, screen, 3.0 + F64(i) / 10.0).roll)
  leaning = Attitude { at: screen, scale: 1.0, yaw: 0.0, roll: math.sum(rolls) / 40.0 }
  expect leaning.seen(vec3(-100.0, 0.0, 0.0)).z < -10.0
}

test "shorter wings beat faster" {
  expect beats_a_second(strained(0.0, 0.8)) > 1.5 * beats_a_second(strained(0.0, 1.0))
}
