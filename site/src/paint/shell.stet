// An ammonite. Its outer edge is an exact circle, since that's what the player judges it by.
import browser
import math { tau }
import ../rules/plane { Point, direction }
import ../rules/shells { Shell }
import ./ink { Pen, add_line, circle, line, stroke }

// Each whorl is this much narrower than the one outside it.
const shrink = 0.56

pub data ShellArt { disk: Path2D, spiral: Path2D, ribs: Path2D, shell: Shell }

// A point on the spiral, some number of turns in from the shell's mouth.
fn coil(shell: Shell, turns: F64, lean: F64 = 0.0) -> Point {
  radius = shell.radius * min(shrink.pow(turns - 0.75), 1.0)
  shell.center + direction(shell.twist + tau * turns + lean) * radius
}

pub fn ShellArt.new(shell: Shell) -> ShellArt {
  spiral = line(List.filled_by(200, i => coil(shell, 0.75 + F64(i) / 40.0)))
  ribs = Path2D()
  per_turn = 14.0 + 0.4 * shell.radius
  for i in 0..(3.4 * per_turn).to_int_clamped(0, 200) {
    turns = F64(i) / per_turn
    (outer, inner) = (coil(shell, turns), coil(shell, turns + 1.0))
    add_line(ribs, [inner, inner.mix(coil(shell, turns, lean: 0.12), 0.55), outer])
  }

  ShellArt { disk: circle(shell.center, shell.radius), spiral, ribs, shell }
}

pub fn ShellArt.paint(self, pen: Pen) {
  (center, radius) = (@shell.center, @shell.radius)
  sheen = pen.create_radial_gradient(center.x, center.y, 0, center.x, center.y, radius)
  sheen.add_color_stop(0, "#8a4a22")
  sheen.add_color_stop(0.45, "#e2a24f")
  sheen.add_color_stop(0.8, "#f3cb80")
  sheen.add_color_stop(1, "#b9702f")
  stroke(pen, @disk, "rgb(80 50 20 / 0.16)", 0.2 * radius)
  pen.fill_style = sheen
  pen.fill(@disk)
  stroke(pen, @ribs, "rgb(104 52 18 / 0.55)", 0.3 + 0.02 * radius)
  stroke(pen, @spiral, "#5a2e12", 0.4 + 0.03 * radius)
  stroke(pen, @disk, "#4a250e", 0.5 + 0.035 * radius)
}
