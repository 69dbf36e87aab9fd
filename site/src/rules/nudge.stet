// The small steps that keys and buttons take. They can do all that dragging can.
import math { pi }
import ./bench { Bench }
import ./fossil { Fossil }
import ./heading { degree }
import ./plane { point }
import ./strain { Strain }

const slide_step = 20.0
const turn_step = 10 * degree

// This is fine enough that the four directions can always bring a shell within the tolerance.
const stretch_step = 1.02

pub table Nudge | label: Str                  | keys: Str {
  left          | "Slide left"                | "left"
  right         | "Slide right"               | "right"
  up            | "Slide up"                  | "up"
  down          | "Slide down"                | "down"
  turn_left     | "Turn left"                 | "q"
  turn_right    | "Turn right"                | "e"
  widen         | "Stretch sideways"          | "1"
  rise          | "Stretch up to the right"   | "2"
  heighten      | "Stretch upright"           | "3"
  fall          | "Stretch down to the right" | "4"
}

pub fn Nudge.apply(self, fossil: Fossil, edit bench: Bench, slab: Int) {
  claim bench.shape().groups == old bench.shape().groups
  claim self is :widen | :rise | :heighten | :fall or identical(bench.shape(), old bench.shape())

  match self {
    :left => bench.slide(slab, point(-slide_step, 0.0))
    :right => bench.slide(slab, point(slide_step, 0.0))
    :up => bench.slide(slab, point(0.0, -slide_step))
    :down => bench.slide(slab, point(0.0, slide_step))
    :turn_left => bench.turn(slab, -turn_step)
    :turn_right => bench.turn(slab, turn_step)
    :widen => bench.stretch(fossil, slab, Strain.along(0.0, stretch_step))
    :rise => bench.stretch(fossil, slab, Strain.along(-pi / 4.0, stretch_step))
    :heighten => bench.stretch(fossil, slab, Strain.along(pi / 2.0, stretch_step))
    :fall => bench.stretch(fossil, slab, Strain.along(pi / 4.0, stretch_step))
  }
}
