// A whole skeleton, lying on its belly with its head up and its shoulders at the origin.
//
// The bones of each limb are listed from the body outward, and each begins where the last ended.
import ./bone { Bone, Part, arc, long, pointed }
import ./plane { Point, direction, point }
import ./skull
import ./species { Species }

pub fn bones(species: Species) -> List<Bone> {
  (nape, pelvis) = (point(0.0, 0.0), point(0.0, species.body_length))
  neck_end = point(-18.0 * species.gaze, -species.neck_length)
  right_side = ribs(species) + leg(pelvis) + wing(species)

  var bones = right_side + right_side.map(it => it.mirrored())
  bones.append(tail(species, pelvis))
  bones.append(vertebrae(:backbone, nape, pelvis, 10, 6.2, 0.0))
  bones.append(vertebrae(:neck, nape, neck_end, 6, 6.6, -0.09 * species.gaze))
  bones + skull.bones(species, neck_end)
}

// Adds a bone to the end of a limb, and moves `joint` on to the new end.
fn grow(edit joint: Point, part: Part, degrees: F64, length: F64, radius: F64) -> Bone {
  start = joint
  joint = start + direction(degrees.to_radians()) * length
  long(part, :right, start, joint, radius, -0.015)
}

fn wing(species: Species) -> List<Bone> {
  (arm, fold) = (species.arm_length, species.fold)
  var joint = point(0.0, 0.0), bones = List<Bone>()
  bones.push(grow(edit joint, :shoulder, 8.0, 38.0, 4.5))
  bones.push(grow(edit joint, :upper_arm, 16.0 + 14.0 * fold, arm, 6.5))

  elbow = joint
  bones.push(grow(edit joint, :forearm, -28.0 - 14.0 * fold, 1.45 * arm, 4.8))
  bones.push(long(:other, :right, elbow + point(-2.0, -10.0), joint + point(-8.0, -7.0), 2.4))
  bones.push(pointed(:other, :right, joint + point(-5.0, -9.0), joint + point(-58.0, -2.0), 1.8))

  hand_length = if species.is_early { 0.7 * arm } else { 1.15 * arm }
  bones.push(grow(edit joint, :hand, -20.0 - 8.0 * fold, hand_length, 5.2))
  for i in 0..3 {
    bones.append(digit(joint + point(-6.0, -5.0), -112.0 + 30.0 * F64(i), 24.0))
  }

  for i, share in [0.32, 0.27, 0.23, 0.18] {
    degrees = 8.0 + 14.0 * fold + F64(i) * (13.0 + 4.0 * fold)
    length = share * species.finger_length
    bone = grow(edit joint, :wing_finger, degrees, length, 4.6 - 0.85 * F64(i))
    bones.push(Bone { ..bone, ordinal: i + 1 })
  }

  bones
}

fn leg(pelvis: Point) -> List<Bone> {
  var joint = pelvis, bones = List<Bone>()
  bones.push(
    long(:other, :right, pelvis + point(13.0, -38.0), pelvis + point(12.0, 16.0), 4.0, 0.08)
  )
  bones.push(grow(edit joint, :hip, -10.0, 22.0, 5.0))
  bones.push(grow(edit joint, :thigh, 28.0, 66.0, 4.0))
  bones.push(grow(edit joint, :shin, 88.0, 88.0, 3.2))
  bones.push(grow(edit joint, :foot, 72.0, 24.0, 3.0))
  for i in 0..4 { bones.append(digit(joint, 42.0 + 21.0 * F64(i), 20.0)) }

  bones
}

// A small finger or a toe, and its claw.
fn digit(root: Point, degrees: F64, length: F64) -> List<Bone> {
  knuckle = root + direction(degrees.to_radians()) * length
  claw_tip = knuckle + direction((degrees - 25.0).to_radians()) * 12.0
  [long(:other, :right, root, knuckle, 1.6), pointed(:other, :right, knuckle, claw_tip, 2.0, 0.15)]
}

fn ribs(species: Species) -> List<Bone> {
  List.filled_by(7, i => {
    root = point(4.0, species.body_length * (0.14 + 0.08 * F64(i)))
    reach = 46.0 - 0.9 * (F64(i) - 1.5).powi(2)
    pointed(:other, :right, root, root + point(reach, 0.6 * reach), 1.8, -0.2)
  })
}

fn tail(species: Species, pelvis: Point) -> List<Bone> {
  if species.is_early {
    vertebrae(:tail, pelvis, pelvis + point(22.0 * species.gaze, 250.0), 12, 3.6, 0.04)
  } else {
    vertebrae(:tail, pelvis, pelvis + point(0.0, 62.0), 5, 3.6, 0.0)
  }
}

fn vertebrae(part: Part, from: Point, to: Point, count: Size, radius: F64, bow: F64) -> List<Bone> {
  taper = if part == :tail { 0.6 } else { 0.0 }
  List.filled_by(count, i => {
    (start, end) = (F64(i) / F64(count), F64(i + 1) / F64(count))
    thickness = radius * (1.0 - taper * start)
    long(part, :middle, arc(from, to, bow, start), arc(from, to, bow, end), thickness)
  })
}
