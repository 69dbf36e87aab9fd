// The usual spot for a slab's number. It's chosen once, in the true fossil, so it moves with the
// rock. badges.stet finds room for the number on the screen, starting from there.
import ./bone { Bone, landmarks }
import ./fossil { Fossil }
import ./outlines { encloses }
import ./plane { Bounds, Point, distance, gap_to, point }

// How far apart the spots are that are tried. Lengths here are in millimeters.
const spacing = 12.0

// No slab is this many steps across.
const most_steps = 200

// A spot is as good as its worst gap. Keeping clear of the clues counts most, so a gap to one has
// to be this many times as wide as a gap to the slab's edge, to be as good.
const clue_weight = 2.5

// Other bones and paint marks are avoided only if there's space. So a spot that's right on one is
// still as good as one that's this far from the edge, and it gets better slowly from there.
const merit_on_scenery = 10.0
const scenery_weight = 2.0

// `clues` has the outlines of the slab's shells and clue bones.
pub type Label {
  pub readonly slab: Int,
  pub readonly spot: Point,
  pub readonly clues: List<List<Point>>,
}

pub fn Label.new(fossil: Fossil, slab: Int) -> Label {
  Label {
    slab,
    spot: usual_spot(fossil, slab),
    clues: clue_outlines(fossil, slab, end_margin: 1.0),
  }
}

// `end_margin` is how far a bone's outline runs on past each end, as a share of its radius there.
fn clue_outlines(fossil: Fossil, slab: Int, end_margin: F64) -> List<List<Point>> {
  fossil.slabs[slab].shells().map(it => it.rim())
    + fossil.slabs[slab].clue_bones().map(it => outline_of(fossil.bone(it).bone, end_margin))
}

// The bone is nearly straight, and its ends are squared off.
fn outline_of(bone: Bone, end_margin: F64) -> List<Point> {
  (along, across, last) = (bone.line(), bone.line().perpendicular(), bone.sections.size - 1)
  var near = List<Point>(), far = List<Point>()
  for i, it in bone.sections {
    center = it.center + along * (end_margin * it.radius * F64(Int(i == last) - Int(i == 0)))
    near.push(center + across * it.radius)
    far.push(center - across * it.radius)
  }

  near + far.reversed()
}

// This only ranks spots, so it goes by the gap to the nearest corner, which is quick to find, and
// leaves no margin round a bone. Whether a number fits is for badges.stet to say.
fn usual_spot(fossil: Fossil, slab: Int) -> Point {
  (outline, shells) = (fossil.slabs[slab].outline, fossil.slabs[slab].shells())
  clues = clue_outlines(fossil, slab, end_margin: 0.0).flat_map(it => it)
  bones = fossil.bones.filter(it => it.touches(slab)).map(it => it.bone)
  scenery = landmarks(bones) + fossil.seams.map(it => it.middle)

  var best = fossil.slabs[slab].pivot(), best_merit = 0.0
  for spot in grid_over(Bounds.round(outline)) {
    by_clues = gap_to(clues, spot) / clue_weight
    if by_clues <= best_merit or not encloses(outline, spot) { continue }
    if shells.any(it => distance(it.center, spot) < it.radius) { continue }

    by_scenery = gap_to(scenery, spot) / scenery_weight + merit_on_scenery
    merit = min(by_clues, min(gap_to(outline, spot), by_scenery))
    if merit > best_merit { (best, best_merit) = (spot, merit) }
  }

  best
}

pub fn grid_over(bounds: Bounds) -> List<Point> {
  steps = bounds.size() / spacing
  (across, down) = (steps.x.to_int_clamped(1, most_steps), steps.y.to_int_clamped(1, most_steps))
  List.filled_by(across * down, i => bounds.low + point(F64(i % across), F64(i / across)) * spacing)
}
