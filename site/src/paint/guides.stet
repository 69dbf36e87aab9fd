// Marks that help the player: paint across the cracks, true circles, and picked-out bones.
import browser
import ../rules/bench { Bench }
import ../rules/cracks { Seam }
import ../rules/fossil { Fossil }
import ../rules/pairs { Pair }
import ../rules/plane { Point, point }
import ../rules/strain { Strain }
import ../rules/verdict
import ./ink { Pen, add_line, circle, fill, line, stroke }

const paints = ["#d6352b", "#1f63c6", "#1d9150", "#a03bbd", "#f07c00", "#0aa3ad", "#e0479e"]

// A shorter seam has no room for a mark.
const shortest_marked = 90.0

// Draws in the true fossil's coordinates. The marks are wiped off as the cracks are joined.
pub fn paint_seam_marks(pen: Pen, fossil: Fossil, bench: Bench, slab: Int) {
  for i, seam in fossil.seams.filter(it => it.length >= shortest_marked) {
    neighbor = seam.across_from(slab) else continue
    if not bench.are_joined(slab, neighbor) {
      stroke(pen, seam_mark(seam, 1 + i % 3), paints[i % paints.size], 9.0)
    }
  }
}

// Marks differ in their number of strokes as well as their color.
fn seam_mark(seam: Seam, count: Int) -> Path2D {
  along = seam.span().normalize_or_zero()
  across = along.perpendicular() * 26.0
  strokes = Path2D()
  for i in 0..count {
    at = seam.middle + along * (16.0 * (F64(i) - F64(count - 1) / 2.0))
    add_line(strokes, [at - across, at + across])
  }

  strokes
}

// A stretch keeps a shell's area, so a round shell fills this circle exactly.
pub fn paint_circle(pen: Pen, center: Point, radius: F64, strain: Strain, is_chosen: Bool) {
  if verdict.roundness(strain) >= verdict.round_enough { return paint_tick(pen, center, radius) }
  if not is_chosen { return }

  ring = circle(center, radius)
  stroke(pen, ring, "rgb(255 255 255 / 0.85)", 2.6)
  pen.set_line_dash([3, 4])
  stroke(pen, ring, "#0d4f6d", 1.4)
  pen.set_line_dash(List<F64>())
}

fn paint_tick(pen: Pen, center: Point, radius: F64) {
  stroke(pen, circle(center, radius + 1.5), "#17914f", 2.5)
  at = center + point(0.72, 0.72) * (radius + 3.0)
  fill(pen, circle(at, 8.0), "#17914f")
  tick = [point(-3.5, 0.0), point(-1.0, 3.0), point(3.5, -3.0)]
  stroke(pen, line(tick.map(it => at + it)), "white", 1.8)
}

// Picks out this slab's fragments of a pair. Draws in the true fossil's coordinates.
pub fn paint_pair(pen: Pen, fossil: Fossil, slab: Int, pair: Pair) {
  path = path_of(fossil, slab, pair)
  stroke(pen, path, "rgb(255 60 150 / 0.3)", 26.0)
  stroke(pen, path, "#f0267f", 8.0)
}

pub fn path_of(fossil: Fossil, slab: Int, pair: Pair) -> Path2D {
  path = Path2D()
  for it in fossil.bones {
    for fragment in it.fragments {
      if not pair.includes(it.bone) or fragment.slab != slab { continue }
      add_line(
        path,
        it.bone.sections[fragment.from..fragment.to + 1].map(section => section.center),
      )
    }
  }

  path
}
