// The skull, seen from the side.
import math { pi, tau }
import ./bone { Bone, arc, long, pointed, traced }
import ./plane { Matrix, Point, direction, point }
import ./species { Species }

// How tall the back of the skull is, in skull lengths.
pub const back_height = 0.15

// Places in a skull are given in skull lengths: forward from the hinge of the jaw, and then up.
type Frame { hinge: Point, axes: Matrix }

fn Frame.at(self, forward: F64, up: F64) -> Point { @hinge + @axes.apply(point(forward, up)) }

pub fn bones(species: Species, neck_end: Point) -> List<Bone> {
  forward = point(species.gaze * 0.95, -0.31) * species.skull_length
  up = forward.perpendicular() * -species.gaze
  frame = Frame { hinge: neck_end - up * 0.03, axes: Matrix { x: forward, y: up } }
  crest(species, frame) + teeth(species, frame) + cranium(species, frame)
}

fn cranium(species: Species, frame: Frame) -> List<Bone> {
  tip = frame.at(1.0, 0.0)
  snout_radius = 0.04 * species.skull_length
  [
    pointed(
      :other,
      :middle,
      frame.at(0.04, -0.03),
      frame.at(0.94, -0.15),
      6.0,
      0.02 * species.gaze,
    ),
    long(:other, :middle, frame.at(0.21, 0.0), frame.at(0.23, 0.18), 3.2),
    long(:skull_back, :middle, frame.at(0.0, 0.0), frame.at(0.0, back_height), 5.0),
    traced(:other, :middle, t => frame.at(0.115, 0.095) + direction(tau * t) * 9.5, _ => 2.0),
    pointed(:palate, :middle, frame.at(0.0, 0.0), tip, 4.5),
    traced(:other, :middle, t => frame.at(t, brow(t)), t => 6.0 - 5.0 * t),
    pointed(:other, :middle, frame.at(0.6, 0.04), tip, snout_radius),
  ]
}

// How high the top of the skull is, at each point from its back to its tip.
pub fn brow(forward: F64) -> F64 {
  (back_height + 0.07 * (pi * forward.sqrt()).sin()) * (1.0 - forward)
}

fn teeth(species: Species, frame: Frame) -> List<Bone> {
  var teeth = List<Bone>()
  if not species.is_early { return teeth }
  for i in 0..7 {
    at = 0.5 + 0.068 * F64(i)
    jaw = -0.03 - 0.13 * at
    teeth.push(pointed(:other, :middle, frame.at(at, 0.0), frame.at(at + 0.02, -0.06), 1.7))
    teeth.push(pointed(:other, :middle, frame.at(at, jaw), frame.at(at + 0.05, jaw + 0.05), 1.5))
  }

  teeth
}

fn crest(species: Species, frame: Frame) -> List<Bone> {
  bow = 0.06 * species.gaze
  match species.crest {
    :bare => []
    :spike => [pointed(:other, :middle, frame.at(0.07, 0.18), frame.at(-0.42, 0.3), 9.0, bow)]
    :sail => List.filled_by(6, i => {
      at = 0.08 + 0.09 * F64(i)
      (root, tip) = (frame.at(at, brow(at)), frame.at(at - 0.14, 0.46 - 0.042 * F64(i)))
      traced(:other, :middle, t => arc(root, tip, bow, t), t => 5.0 - 3.5 * t)
    })
  }
}
