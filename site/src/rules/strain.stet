// How far a slab is from its true shape.
import ./plane { Matrix, limited, point }

// At this amount a slab is twice as long and half as wide as it should be.
const most = 0.75

// Easing a strain back to the limit can leave it a hair over.
const rounding = 1e-12

// Any stretch that keeps areas is a mix of two: `upright` lengthens the x axis and shortens the y
// axis, and `slanted` does the same to the diagonals. No pair of them changes an area, so no number
// of stretches can.
pub data Strain { upright: F64 = 0.0, slanted: F64 = 0.0 }
  where upright.abs() <= most and slanted.abs() <= most and is_allowed(upright, slanted)

// Saved text limits each part, but not the two together. If they're too much together they're
// eased back, since refusing one slab would lose the player's whole bench.
pub data SavedStrain { upright: F64 = 0.0, slanted: F64 = 0.0 }
  where upright.abs() <= most and slanted.abs() <= most

pub Strain is StandIn {
  fn stand_in(self) -> SavedStrain { SavedStrain { upright: @upright, slanted: @slanted } }

  fn from_stand_in(take saved: SavedStrain) -> Strain? {
    (upright, slanted) = (saved.upright, saved.slanted)
    if is_allowed(upright, slanted) {
      Strain { upright, slanted }
    } else {
      Strain.nearest(upright, slanted)
    }
  }
}

fn is_allowed(upright: F64, slanted: F64) -> Bool {
  upright * upright + slanted * slanted <= most * most + rounding
}

// The strain with these parts, if it's allowed.
pub fn Strain.exactly(upright: F64, slanted: F64) -> Strain? {
  if upright.abs() <= most and slanted.abs() <= most and is_allowed(upright, slanted) {
    Strain { upright, slanted }
  } else {
    none
  }
}

// The strain with these parts, or the strongest that's allowed in the same direction.
pub fn Strain.nearest(upright: F64, slanted: F64) -> Strain {
  // A strain that's allowed is left as it is.
  claim if upright.abs() <= 0.75
      and slanted.abs() <= 0.75
      and upright * upright + slanted * slanted <= 0.56 {
    (result.upright - upright).abs() <= 1e-12 and (result.slanted - slanted).abs() <= 1e-12
  }

  (across, aslant) = (limited(upright, 1e6), limited(slanted, 1e6))
  easing = most / max((across * across + aslant * aslant).sqrt(), most)
  Strain { upright: limited(across * easing, most), slanted: limited(aslant * easing, most) }
}

// Multiplies lengths at this angle by `factor`, and divides those across it.
pub fn Strain.along(angle: F64, factor: F64) -> Strain {
  amount = (factor - 1.0 / factor) / 2.0
  Strain.nearest(amount * (2.0 * angle).cos(), amount * (2.0 * angle).sin())
}

pub fn Strain.matrix(self) -> Matrix {
  claim (result.area_factor() - 1.0).abs() <= 1e-13
  claim result.is_within(2.5)
  claim result.spread() <= 4.25 + 1e-11

  middle = (1.0 + @upright * @upright + @slanted * @slanted).sqrt()
  Matrix { x: point(middle + @upright, @slanted), y: point(@slanted, middle - @upright) }
}

// The shortest width of a once-round shell as a share of its longest, so 1 is a circle.
pub fn Strain.roundness(self) -> F64 {
  // The map's widths multiply to 1, so their squares are this share and its reciprocal. Those add
  // up to its spread.
  claim 0.2499 <= result <= 1.0001
  claim (result * (@matrix().spread() - result) - 1.0).abs() <= 1e-9

  amount = (@upright * @upright + @slanted * @slanted).sqrt()
  shortest = (1.0 + amount * amount).sqrt() - amount
  prove (@matrix().spread() - (2.0 + 4.0 * amount * amount)).abs() <= 1e-12
  prove (shortest * (shortest + 2.0 * amount) - 1.0).abs() <= 1e-12
  prove (shortest * shortest * (2.0 + 4.0 * amount * amount - shortest * shortest) - 1.0).abs()
    <= 1e-10
  shortest * shortest
}
