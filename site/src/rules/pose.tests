import ./plane { direction, distance, point }

type Degrees = Int where 0 <= it < 360
type Percent = Int where 72 <= it <= 140

fn pull(angle: Degrees, percent: Percent) -> Strain {
  Strain.along(F64(angle).to_radians(), F64(percent) / 100.0)
}

test "a pull doubles lengths along it, and halves those across it" {
  pose = Pose { at: point(5.0, 7.0) }.stretched(Strain.along(0.0, 2.0))
  expect distance(pose.place(point(10.0, 10.0)), point(25.0, 12.0)) < 1e-9
  expect pose.strain.roundness().is_near(0.25, 1e-9)
}

test "a pull acts in the bench's directions" (
  facing: Heading,
  a: Degrees,
  b: Degrees,
  size: Percent,
) {
  before = Pose { strain: pull(a, 130), heading: facing }
  expected = pull(b, size).matrix().apply(before.place(point(100.0, 40.0)))

  // A heading is rounded to a tenth of a degree.
  expect distance(before.stretched(pull(b, size)).place(point(100.0, 40.0)), expected) < 0.4
}

test "pulling across a squeeze undoes it" (facing: Heading, angle: Degrees, size: Percent) {
  squeezed = Pose { heading: facing }.stretched(pull(angle, size))
  mended = squeezed.stretched(pull((angle + 90) % 360, size))
  expect mended.strain.roundness() > 0.9999 and mended.heading == facing
}

test "roundness is a circle's shortest width over its longest" (angle: Degrees, size: Percent) {
  pose = Pose { strain: pull(angle, size), heading: 123 }
  radii = List.filled_by(360, i => pose.place(direction(F64(i).to_radians())).length())
  expect ((radii.min() else 0.0) / (radii.max() else 1.0)).is_near(pose.strain.roundness(), 1e-6)
}

test "no series of pulls changes an area, even with absurd numbers" (pulls: List<(F64, F64)>) {
  var pose = Pose {}
  for (angle, factor) in pulls { pose = pose.stretched(Strain.along(angle, factor)) }
  expect pose.place(point(30.0, 0.0)).cross(pose.place(point(5.0, 20.0))).is_near(600.0, 1e-6)
  expect distance(pose.offset_under(pose.place(point(3.0, 4.0))), point(3.0, 4.0)) < 1e-6
}

// The longest that any millimeter of the true fossil has become.
fn longest(pose: Pose) -> F64 {
  List.filled_by(720, i => pose.place(direction(F64(i).to_radians() / 4.0)).length()).max() else 0.0
}

test "pulling again and again stops at twice the length, in any direction" (angle: Degrees) {
  var pose = Pose {}
  for _ in 0..6 { pose = pose.stretched(pull(angle, 140)) }
  expect longest(pose).is_near(2.0, 1e-4)
}

test "a pull that isn't a number stops there too" {
  for (angle, factor) in [(0.0, 0.0), (F64.infinity(), 1.5), (0.4, F64.infinity())] {
    expect longest(Pose { strain: Strain.along(angle, factor) }) < 2.000001
  }
}
