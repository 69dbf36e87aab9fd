// The bones that are compared between the animal's two sides.
import ./bone { Bone, Part }

// `phrase` names the pair in the middle of a sentence.
pub table Pair | title: Str    | phrase: Str       | part: Part {
  upper_arm    | "Upper arm"   | "the upper arm"   | :upper_arm
  forearm      | "Forearm"     | "the forearm"     | :forearm
  hand         | "Hand"        | "the hand"        | :hand
  wing_finger  | "Wing finger" | "the wing finger" | :wing_finger
}

pub fn Pair.includes(self, bone: Bone) -> Bool { bone.part == @part }
