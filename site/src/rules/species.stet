// What makes one pterosaur different from the next.
import random { Rng }
import ./chance { within }

pub type Crest = bare | spike | sail

pub data Species {
  // Early pterosaurs had long tails, teeth and short hands, and later ones had none of those.
  is_early: Bool,
  crest: Crest,
  arm_length: F64,
  finger_length: F64,
  neck_length: F64,
  skull_length: F64,
  body_length: F64,
  // How far the wings have folded, from 0 to 1.
  fold: F64,
  // The head has fallen on its side. This is 1 if it points right, and -1 if it points left.
  gaze: F64,
  hue: F64,
}

pub fn Species.draw(edit rng: Rng) -> Species {
  is_early = rng.chance(0.5)
  Species {
    is_early,
    crest: Crest.all[rng.below(Crest.all.size)],
    arm_length: within(edit rng, 68.0, 86.0),
    finger_length: within(edit rng, 330.0, 410.0),
    neck_length: if is_early {
      within(edit rng, 85.0, 110.0)
    } else {
      within(edit rng, 120.0, 160.0)
    },
    skull_length: within(edit rng, 190.0, 250.0),
    body_length: within(edit rng, 130.0, 160.0),
    fold: rng.float(),
    gaze: if rng.chance(0.5) { 1.0 } else { -1.0 },
    hue: within(edit rng, 0.0, 360.0),
  }
}
