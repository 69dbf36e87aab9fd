// Where a slab's number goes. The place is chosen in the true fossil, so it moves with the rock.
import ./bench { Bench }
import ./camera { Camera }
import ./drag
import ./fossil { Fossil }
import ./plane { Bounds, Point, distance, point }
import ./polygon { encloses }
import ./shells { gap_to }

// How far apart the places are that are tried.
const spacing = 12.0

// `keep_off` has points on the edges of what the number must never cover.
pub type Label { slab: Int, spot: Point, keep_off: List<Point> }

// A number as it's drawn, in pixels.
pub data Badge { number: Int, center: Point, radius: F64 }

pub fn Label.new(fossil: Fossil, slab: Int) -> Label {
  it = fossil.slabs[slab]
  all_shells = it.shells()
  keep_off = all_shells.flat_map(shell => shell.rim())
    + it.clue_bones().flat_map(clue => fossil.bone(clue).bone.edge())
  scenery = bones_on(fossil, slab) + fossil.seams.map(seam => seam.middle)

  // Room beside the clues counts most. Other bones and paint marks are avoided if there's space.
  var spot = it.pivot(), most_room = 0.0
  for place in grid_over(Bounds.round(it.outline)) {
    clearance = gap_to(keep_off, place) / 2.5
    if clearance <= most_room or not encloses(it.outline, place) { continue }
    if all_shells.any(shell => distance(shell.center, place) < shell.radius) { continue }

    room = min(clearance, min(gap_to(it.outline, place), gap_to(scenery, place) / 2.0 + 10.0))
    if room > most_room { (spot, most_room) = (place, room) }
  }

  Label { slab, spot, keep_off }
}

fn bones_on(fossil: Fossil, slab: Int) -> List<Point> {
  shells.landmarks(fossil.bones.filter(it => it.touches(slab)).map(it => it.bone))
}

fn grid_over(bounds: Bounds) -> List<Point> {
  steps = bounds.size() / spacing
  (across, down) = (steps.x.to_int_clamped(1, 200), steps.y.to_int_clamped(1, 200))
  List.filled_by(across * down, i => bounds.low + point(F64(i % across), F64(i / across)) * spacing)
}

// A number is drawn smaller where it would otherwise touch a clue. It's none if it's under another
// slab.
pub fn Label.badge(self, fossil: Fossil, bench: Bench, camera: Camera, chosen: Int?) -> Badge? {
  at = bench.place(fossil, @slab, @spot)
  if drag.slab_on_top(fossil, bench, chosen, at) is some(top) and not bench.are_joined(top, @slab) {
    return none
  }

  // A number is sharper if it's on a whole pixel.
  center = camera.to_screen(at).map(it => it.round())
  (matrix, offset) = (bench.pose(@slab).matrix(), camera.to_bench(center) - at)
  room = gap_to(@keep_off.map(it => matrix.apply(it - @spot)), offset) * camera.scale
  Badge { number: @slab + 1, center, radius: min((26.0 * camera.scale).clamp(7.5, 12.0), room) }
}
