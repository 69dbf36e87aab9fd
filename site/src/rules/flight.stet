// How an animal flies. Its wings decide how fast it flaps, and how badly it lists and lurches.
import math { pi, tau }
import vectors { vec3 }
import ./creature { Creature }
import ./plane { Point, direction, point }

// A point of the animal: to its right, toward its tail, and up from its back.
pub type Point3 = vectors.Vec3<F64>

const lap_seconds = 22.0

// Where the animal is drawn, and how it's held. Angles are in radians.
pub data Attitude {
  // The shoulders' place on the canvas, and the pixels in a millimeter.
  at: Point,
  scale: F64,
  // Clockwise from straight up the canvas, as a slab's heading is.
  yaw: F64,
  roll: F64 = 0.0,
  // How far the view has come down from directly overhead.
  tilt: F64 = 0.0,
  // This is 0 while it lies flat as a fossil, and 1 in full flight.
  vigor: F64 = 0.0,
  beat: F64 = 0.0,
}

pub fn Attitude.project(self, spot: Point3) -> Point {
  seen = @seen(spot)
  @at + seen.xy() * @scale
}

// The result's z is how near the point is to the viewer.
pub fn Attitude.seen(self, spot: Point3) -> Point3 {
  rolled = point(spot.x, spot.z).rotate(direction(-@roll))
  turned = point(rolled.x, spot.y).rotate(direction(@yaw))
  tilted = point(turned.y, rolled.y).rotate(direction(@tilt))
  vec3(turned.x, tilted.x, tilted.y)
}

// Rises smoothly from 0 to 1 as `at` goes from `from` to `to`.
pub fn ease(at: F64, from: F64, to: F64) -> F64 {
  share = ((at - from) / (to - from)).clamp(0.0, 1.0)
  share * share * (3.0 - 2.0 * share)
}

pub fn beats_a_second(animal: Creature) -> F64 {
  (0.85 * (1150.0 / animal.wingspan()).powi(3)).clamp(0.4, 3.0)
}

// It lingers in front of the viewer, flaps away to the horizon, and comes round again.
pub fn soaring(animal: Creature, size: Point, seconds: F64) -> Attitude {
  lap = tau * (seconds - 5.0) / lap_seconds
  around = lap - 0.96 * lap.sin()
  farness = (1.0 - around.cos()) / 2.0
  beat = tau * beats_a_second(animal) * seconds
  limp = (3.0 * animal.imbalance()).clamp(-0.7, 0.7)
  lurch = limp * ((1.9 * seconds).sin() + 0.5 * (4.3 * seconds).sin())

  scale =
    min(size.x, 1.35 * size.y) / (max(1400.0, 1.2 * animal.wingspan()) * (1.0 + 9.0 * farness))
  place = size * point(0.5 + 0.4 * around.sin(), 0.46 - 0.1 * farness)
  Attitude {
    at: place + point(60.0 * lurch, 16.0 * beat.sin() + 110.0 * lurch.abs()) * scale,
    scale,
    yaw: pi / 2.0 - around + 0.85 * (1.0 - farness).powi(4) + 0.25 * lurch,
    // It leans toward its shorter wing, which holds it up less.
    roll: -0.6 * limp - 0.5 * lurch - 0.4 * farness,
    tilt: 0.8 + 0.4 * farness,
    vigor: 1.0,
    beat,
  }
}

// The first few seconds carry it from where it lay on the bench up into the air.
pub fn attitude(animal: Creature, resting: Attitude, size: Point, seconds: F64) -> Attitude {
  aloft = soaring(animal, size, seconds)
  lift = ease(seconds, 1.3, 3.8)
  if lift == 1.0 { return aloft }

  // It takes the shorter way round to its course.
  course = soaring(animal, size, 3.8).yaw
  start_yaw = course + (resting.yaw - course + pi).floor_mod(tau) - pi
  Attitude {
    at: resting.at.mix(aloft.at, lift),
    scale: resting.scale + (aloft.scale - resting.scale) * lift,
    yaw: start_yaw + (aloft.yaw - start_yaw) * lift,
    roll: aloft.roll * lift,
    tilt: aloft.tilt * lift,
    vigor: ease(seconds, 0.9, 2.4),
    beat: aloft.beat,
  }
}

// Bends a wing up or down at each joint, the outer ones a little late. No bone changes its length.
pub fn flapped(wing: [Point], attitude: Attitude) -> List<Point3> {
  var joints: List<Point3> = [vec3(0.0, 0.0, 0.0)]
  for i in 1..wing.size {
    bone = wing[i] - wing[i - 1]
    swing = 0.12 + (0.36 + 0.035 * F64(i)) * (attitude.beat - 0.17 * F64(i)).sin()
    angle = if i == 1 { 0.0 } else { attitude.vigor * swing }
    joints.push(joints[i - 1] + vec3(bone.x * angle.cos(), bone.y, bone.x.abs() * angle.sin()))
  }

  joints
}
