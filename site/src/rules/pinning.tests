import ./strain { Strain }

fn lines_at(degrees: [Int]) -> List<Point> {
  degrees.map(it => plane.direction(F64(it).to_radians()))
}

fn are_enough(degrees: [Int]) -> Bool { pin_down(lines_at(degrees)) }

test are_enough {
  []           => false
  [10]         => false
  [10, 30]     => false
  [10, 50]     => true
  [10, 230]    => true
  [10, 70]     => false
  [10, 100]    => false
  [10, 20, 30] => false
  [0, 60, 120] => true
  [0, 45, 90]  => true
}

// A slow model, which tries many stretches of more than this factor.
fn can_be_fooled(lines: [Point], factor: F64, slack: F64) -> Bool {
  for degrees in 0..180 {
    for step in 0..=100 {
      pull = Strain.along(F64(degrees).to_radians(), factor + (2.0 - factor) * F64(step) / 100.0)
      lengths = lines.map(it => pull.matrix().apply(it).length())
      if lengths.all(it => 0.97 * 0.965 - slack <= it <= 1.03 / 0.965 + slack) { return true }
    }
  }

  false
}

test "lines pass just when no stretch of over 15% leaves them all matched" (a: u8, b: u8, c: u8?) {
  lines = lines_at([Int(a), Int(b), Int(c else a)])
  if pin_down(lines) {
    expect not can_be_fooled(lines, 1.15, 0.0)
  } else {
    expect can_be_fooled(lines, 1.14, 0.02)
  }
}
