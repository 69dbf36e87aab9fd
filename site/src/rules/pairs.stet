// The bones that are compared between the animal's two sides.
import ./bone { Bone, Part }
import ./quarry { Quarry }

// `phrase` names the pair in the middle of a sentence. One with no `ordinal` is all of its part.
pub table Pair | title: Str      | phrase: Str       | part: Part   | ordinal: Int? {
  upper_arm    | "Upper arm"     | "the upper arm"   | :upper_arm   | none
  forearm      | "Forearm"       | "the forearm"     | :forearm     | none
  hand         | "Hand"          | "the hand"        | :hand        | none
  wing_finger  | "Wing finger"   | "the wing finger" | :wing_finger | none
  finger_1     | "Wing finger 1" | "wing finger 1"   | :wing_finger | 1
  finger_2     | "Wing finger 2" | "wing finger 2"   | :wing_finger | 2
  finger_3     | "Wing finger 3" | "wing finger 3"   | :wing_finger | 3
  finger_4     | "Wing finger 4" | "wing finger 4"   | :wing_finger | 4
  thigh        | "Thigh"         | "the thigh"       | :thigh       | none
  shin         | "Shin"          | "the shin"        | :shin        | none
}

pub fn Pair.includes(self, bone: Bone) -> Bool {
  bone.part == @part and (@ordinal is none or @ordinal == bone.ordinal)
}

// The pairs that the calipers compare, in their order.
pub fn compared_in(quarry: Quarry) -> List<Pair> {
  if quarry.has_bare_slabs() {
    [:upper_arm, :forearm, :hand, :finger_1, :finger_2, :finger_3, :finger_4, :thigh, :shin]
  } else {
    [:upper_arm, :forearm, :hand, :wing_finger]
  }
}
