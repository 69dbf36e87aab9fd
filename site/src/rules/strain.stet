// How far a slab is from its true shape.
import ./plane { Matrix, limited, point }

// At this amount a slab is twice as long and half as wide as it should be.
const most = 0.75

// Any stretch that keeps areas is a mix of two: `upright` lengthens the x axis and shortens the y
// axis, and `slanted` does the same to the diagonals. No pair of them changes an area, so no number
// of stretches can.
pub data Strain { upright: F64 = 0.0, slanted: F64 = 0.0 }
  where upright.abs() <= most and slanted.abs() <= most

// The strain with these parts, or the strongest that's allowed in the same direction.
pub fn Strain.nearest(upright: F64, slanted: F64) -> Strain {
  easing = most / max(upright.hypot(slanted), most)
  Strain { upright: limited(upright * easing, most), slanted: limited(slanted * easing, most) }
}

// Multiplies lengths at this angle by `factor`, and divides those across it.
pub fn Strain.along(angle: F64, factor: F64) -> Strain {
  amount = (factor - 1.0 / factor) / 2.0
  Strain.nearest(amount * (2.0 * angle).cos(), amount * (2.0 * angle).sin())
}

pub fn Strain.matrix(self) -> Matrix {
  claim (result.area_factor() - 1.0).abs() <= 1e-13
  claim result.is_within(2.5)

  middle = (1.0 + @upright * @upright + @slanted * @slanted).sqrt()
  Matrix { x: point(middle + @upright, @slanted), y: point(@slanted, middle - @upright) }
}

// The shortest width of a once-round shell as a share of its longest, so 1 is a circle.
pub fn Strain.roundness(self) -> F64 {
  amount = @upright.hypot(@slanted)
  shortest = (1.0 + amount * amount).sqrt() - amount
  shortest * shortest
}
