// A bone is a ribbon: a row of sections along its middle, each with a thickness.
import math { pi }
import ./plane { Point, distance, point }

// About how far apart a bone's sections are. All lengths in a fossil are in millimeters.
const step_length = 3.0

pub type Side = left | right | middle

pub type Part =
  | backbone
  | neck
  | tail
  | palate
  | skull_back
  | shoulder
  | upper_arm
  | forearm
  | hand
  | wing_finger
  | hip
  | thigh
  | shin
  | foot
  | other

pub data Section { center: Point, radius: F64 }

// `ordinal` tells the wing finger's bones apart. It counts from the body outward.
pub data Bone { part: Part, side: Side, sections: List<Section>, ordinal: Int = 1 }
  where sections.size >= 2

// A step is the bit of bone between one section and the next.
pub fn Bone.step_count(self) -> Int { @sections.size - 1 }

pub fn Bone.middle_of_step(self, step: Int) -> Point {
  @sections[step].center.mix(@sections[step + 1].center, 0.5)
}

pub fn Bone.start(self) -> Point { @sections[0].center }
pub fn Bone.end(self) -> Point { @sections[@step_count()].center }

// The way from its start to its end, with a length of 1.
pub fn Bone.line(self) -> Point { (@end() - @start()).normalize_or_zero() }

// Points along both sides of a bone that's nearly straight.
pub fn Bone.edge(self) -> List<Point> {
  across = @line().perpendicular()
  @sections.flat_map(it => [it.center + across * it.radius, it.center - across * it.radius])
}

// The left twin of a bone on the right. The backbone lies along x = 0.
pub fn Bone.mirrored(self) -> Bone {
  sections = @sections.map(it => Section { ..it, center: point(-it.center.x, it.center.y) })
  Bone { ..self, side: :left, sections }
}

// Enough points along the bones to tell how near anything is to them.
pub fn landmarks(bones: [Bone]) -> List<Point> {
  var points = List<Point>()
  for bone in bones {
    for i in 0..bone.step_count() by 4 { points.push(bone.sections[i].center) }
    points.push(bone.sections[bone.step_count()].center)
  }

  points
}

// A bone that follows `path` and is as thick as `radius` says, as they both run from 0 to 1.
pub fn traced(part: Part, side: Side, path: fn(F64) -> Point, radius: fn(F64) -> F64) -> Bone {
  length = distance(path(0.0), path(0.5)) + distance(path(0.5), path(1.0))
  steps = (length / step_length).to_int_clamped(4, 200)
  sections = List.filled_by(steps + 1, i => {
    along = F64(i) / F64(steps)
    Section { center: path(along), radius: radius(along) }
  })

  Bone { part, side, sections }
}

// A point on an arc, whose middle stands out to the right of its way by `bow` times its length.
pub fn arc(from: Point, to: Point, bow: F64, along: F64) -> Point {
  from.mix(to, along) + (to - from).perpendicular() * (bow * (pi * along).sin())
}

// A limb bone, with a slim shaft and a knob at each end.
pub fn long(part: Part, side: Side, from: Point, to: Point, radius: F64, bow: F64 = 0.0) -> Bone {
  traced(
    part,
    side,
    t => arc(from, to, bow, t),
    t => {
      from_end = min(t, 1.0 - t)
      knob = (-((from_end - 0.05) / 0.11).powi(2)).exp()
      radius * (1.0 + 0.65 * knob) * min(0.55 + 12.0 * from_end, 1.0) * (1.08 - 0.16 * t)
    },
  )
}

// A rib, a claw or a tooth, which comes to a point.
pub fn pointed(
  part: Part,
  side: Side,
  from: Point,
  to: Point,
  radius: F64,
  bow: F64 = 0.0,
) -> Bone {
  traced(part, side, t => arc(from, to, bow, t), t => 0.5 + radius * (1.0 - t).pow(0.7))
}
