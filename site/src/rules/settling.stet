// Where joined slabs come to rest, when their edges may not quite fit.
//
// Each seam is a spring that pulls its two edges together, and a longer seam is a stiffer one. The
// slabs rest where the pulls cancel. That's solved for outright, since a short seam between two
// heavy groups would take thousands of small steps to close.
import ./bench { Bench }
import ./fossil { Fossil }
import ./plane { Point, point }

// A very weak spring holds every slab where it is, so one that no seam pulls on stays there.
const hold = 1e-9

// Every slab's shift is multiplied by its weight, and they add up to `pull`.
type Equation { weights: List<F64>, pull: Point }

pub fn settled_places(bench: Bench, fossil: Fossil, anchor: Int) -> List<Point> {
  count = bench.pieces.size
  var equations = List.filled_by(count, slab => equation_of(bench, fossil, anchor, slab))

  // Each slab's own equation takes its shift out of all the others.
  for slab in 0..count {
    own = copy equations[slab]
    for other in 0..count {
      if other == slab { continue }
      edit equation = equations[other]
      share = equation.weights[slab] / own.weights[slab]
      for i in 0..count { equation.weights[i] -= own.weights[i] * share }
      equation.pull -= own.pull * share
    }
  }

  List.filled_by(count, slab => {
    bench.pose(slab).at + equations[slab].pull / equations[slab].weights[slab]
  })
}

fn equation_of(bench: Bench, fossil: Fossil, anchor: Int, slab: Int) -> Equation {
  var equation = Equation { weights: List.filled(bench.pieces.size, 0.0), pull: point(0.0, 0.0) }
  equation.weights[slab] = hold
  if slab == anchor or not bench.are_joined(slab, anchor) { return equation }

  for seam in fossil.seams {
    neighbor = seam.across_from(slab) else continue
    if not bench.are_joined(slab, neighbor) { continue }

    stiffness = seam.length + 1.0
    gap = bench.place(fossil, neighbor, seam.middle) - bench.place(fossil, slab, seam.middle)
    equation.weights[slab] += stiffness
    equation.weights[neighbor] -= stiffness
    equation.pull += gap * stiffness
  }

  equation
}
