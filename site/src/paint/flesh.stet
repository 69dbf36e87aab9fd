// The colors and the two kinds of shape that a living animal is painted with.
import browser
import ../rules/flight { Attitude, Point3 }
import ./ink { Pen, circle, fill, shape, stroke }

pub data Coat { hue: F64 }

pub fn Coat.fur(self) -> Text { "oklch(0.33 0.045 {@hue})" }
pub fn Coat.sheen(self) -> Text { "oklch(0.42 0.055 {@hue})" }
pub fn Coat.down(self) -> Text { "oklch(0.9 0.03 80)" }
pub fn Coat.display(self) -> Text { "oklch(0.64 0.21 30)" }
pub fn Coat.horn(self) -> Text { "oklch(0.84 0.14 85)" }

// `out` runs from 0 at the body to 1 at the wingtip. A strip that slopes upward catches the light.
pub fn Coat.skin(self, out: F64, slope: F64) -> Text {
  band = if 0.7 < out < 0.77 { 0.22 } else if out >= 0.77 { -0.3 } else { 0.0 }
  "oklch({0.5 + 0.26 * out + 0.07 * slope + band} {0.09 + 0.06 * out} {@hue + 45.0 * out})"
}

// A flat piece of skin or horn. Its thin edge hides the hairlines between neighboring patches.
pub fn patch(pen: Pen, attitude: Attitude, corners: [Point3], color: Str) {
  path = shape(corners.map(it => attitude.project(it)))
  fill(pen, path, color)
  stroke(pen, path, color, 0.9)
}

// A rounded limb, whose radius tapers from `thick` at its first joint to `thin` at its last.
pub fn limb(pen: Pen, attitude: Attitude, joints: [Point3], thick: F64, thin: F64, color: Str) {
  centers = joints.map(it => attitude.project(it))
  radii = List.filled_by(joints.size, i => {
    (thick + (thin - thick) * F64(i) / F64(max(joints.size - 1, 1))) * attitude.scale
  })

  for i, center in centers {
    fill(pen, circle(center, radii[i]), color)
    if i == 0 { continue }

    before = centers[i - 1]
    across = (center - before).normalize_or_zero().perpendicular()
    (start, end) = (across * radii[i - 1], across * radii[i])
    fill(pen, shape([before + start, center + end, center - end, before - start]), color)
  }
}
