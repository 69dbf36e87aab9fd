import math
import ./bench { Bench }
import ./fossil { Find }
import ./helpers { five_slabs }
import ./naming
import ./pose { Pose }
import ./unpacking

test "an unstrained animal is balanced, and has its fossil's own measurements" (find: Find) {
  fossil = Fossil(find)
  animal = Creature.original(fossil)
  expect animal.imbalance().abs() < 1e-9 and animal.left.wing.size == 9
  expect distance(animal.pelvis, point(0.0, fossil.species.body_length)) < 1e-6
  expect animal.skull.y.length().is_near(animal.skull.x.length(), 1e-6)
}

test "the animal's wing bones are as long as the calipers say" (find: Find) {
  fossil = Fossil(find)
  shape = unpacking.unpack(fossil, 1.0).shape()
  (animal, measured) = (Creature(fossil, shape.strains), verdict.judge(fossil, shape).pairs)
  for (half, lengths) in [
    (animal.left, measured.map(it => it.left)),
    (animal.right, measured.map(it => it.right)),
  ] {
    // The shoulder comes first, and the wing finger is the last four.
    bones = List.filled_by(8, i => distance(half.wing[i], half.wing[i + 1]))
    if find.quarry == :bed {
      for i in 0..7 { expect bones[i + 1].is_near(lengths[i], 1e-6) }

      // The hip comes before the thigh and the shin.
      for i in 1..3 {
        expect distance(half.leg[i], half.leg[i + 1]).is_near(lengths[6 + i], 1e-6)
      }
    } else {
      for i in 0..3 { expect bones[i + 1].is_near(lengths[i], 1e-6) }
      expect math.sum(bones[4..]).is_near(lengths[3], 1e-6)
    }

    expect math.sum(bones).is_near(half.wing_length(), 1e-6)
  }
}

// The animal and the calipers share their measuring, so this goes back to the bench.
test "each wing bone has the length and the slope that it had on the bench" (find: Find) {
  fossil = Fossil(find)
  strains = unpacking.unpack(fossil, 1.0).shape().strains
  (animal, bench) = (Creature(fossil, strains), Bench.loose(strains.map(strain => Pose { strain })))
  for (side, wing) in [(Side.left, animal.left.wing), (Side.right, animal.right.wing)] {
    bones = fossil.bones.map(it => it.bone).filter(it => {
      it.side == side and it.part is :shoulder | :upper_arm | :forearm | :hand | :wing_finger
    })

    expect bones.size == 8 and wing.size == 9
    var joint = point(0.0, 0.0)
    for i, bone in bones {
      for step in 0..bone.step_count() {
        slab = fossil.slab_at(bone.middle_of_step(step))
        joint += bench.place(fossil, slab, bone.sections[step + 1].center)
          - bench.place(fossil, slab, bone.sections[step].center)
      }

      expect distance(wing[i + 1], joint) < 1e-6
    }
  }
}

test "stretching every slab sideways widens the animal and shortens it, and it's named for that" {
  fossil = five_slabs()
  original = Creature.original(fossil)
  wide = Creature(fossil, List.filled(5, Strain.along(0.0, 1.25)))
  expect wide.wingspan().is_near(1.25 * original.wingspan(), 1e-6)
  expect wide.pelvis.y.is_near(0.8 * original.pelvis.y, 1e-6)
  expect naming.epithet(wide, original, false) == :longipennis

  narrow = Creature(fossil, List.filled(5, Strain.along(0.0, 0.8)))
  expect naming.epithet(narrow, original, false) == :brevipennis

  // A wing's finger slopes down and outward, so this lengthens the right one.
  skewed = Creature(fossil, List.filled(5, Strain.along(0.785, 1.4)))
  expect skewed.imbalance() > 0.08 and naming.epithet(skewed, original, false) == :claudicans
}
