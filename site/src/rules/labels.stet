// Where a slab's number goes. Its usual place is chosen in the true fossil, so it moves with the
// rock. It goes elsewhere on the slab while there's no room for it there.
import ./bench { Bench }
import ./bone { Bone }
import ./camera { Camera }
import ./drag { Drag, Handles, knob_radius }
import ./fossil { Fossil }
import ./heading
import ./plane { Bounds, Matrix, Point, distance, point }
import ./polygon { depth_in, encloses }
import ./shells { gap_to }

// How far apart the places are that are tried.
const spacing = 12.0

// `clues` has the outlines of the slab's shells and clue bones.
pub type Label { slab: Int, spot: Point, clues: List<List<Point>> }

// A number as it's drawn, in pixels.
pub data Badge { number: Int, center: Point, radius: F64 }

pub fn Label.new(fossil: Fossil, slab: Int) -> Label {
  it = fossil.slabs[slab]
  all_shells = it.shells()
  clue_bones = it.clue_bones().map(clue => fossil.bone(clue).bone)
  keep_off = all_shells.flat_map(shell => shell.rim()) + clue_bones.flat_map(bone => bone.edge())
  scenery = bones_on(fossil, slab) + fossil.seams.map(seam => seam.middle)

  // Room beside the clues counts most. Other bones and paint marks are avoided if there's space.
  var spot = it.pivot(), most_room = 0.0
  for place in grid_over(Bounds.round(it.outline)) {
    clearance = gap_to(keep_off, place) / 2.5
    if clearance <= most_room or not encloses(it.outline, place) { continue }
    if all_shells.any(shell => distance(shell.center, place) < shell.radius) { continue }

    room = min(clearance, min(gap_to(it.outline, place), gap_to(scenery, place) / 2.0 + 10.0))
    if room > most_room { (spot, most_room) = (place, room) }
  }

  Label { slab, spot, clues: all_shells.map(shell => shell.rim()) + clue_bones.map(outline_of) }
}

// The bone is nearly straight, and its ends are squared off a little way out.
fn outline_of(bone: Bone) -> List<Point> {
  (along, across, last) = (bone.line(), bone.line().perpendicular(), bone.sections.size - 1)
  var near = List<Point>(), far = List<Point>()
  for i, it in bone.sections {
    center = it.center + along * (it.radius * F64(Int(i == last) - Int(i == 0)))
    near.push(center + across * it.radius)
    far.push(center - across * it.radius)
  }

  near + far.reversed()
}

fn bones_on(fossil: Fossil, slab: Int) -> List<Point> {
  shells.landmarks(fossil.bones.filter(it => it.touches(slab)).map(it => it.bone))
}

fn grid_over(bounds: Bounds) -> List<Point> {
  steps = bounds.size() / spacing
  (across, down) = (steps.x.to_int_clamped(1, 200), steps.y.to_int_clamped(1, 200))
  List.filled_by(across * down, i => bounds.low + point(F64(i % across), F64(i / across)) * spacing)
}

// A number is all on the part of its slab that shows, and off the clues and the knob. It's drawn
// smaller if it has to be, and is none if there's no room even for that.
pub fn Label.badge(
  self,
  fossil: Fossil,
  bench: Bench,
  camera: Camera,
  chosen: Int?,
  dragging: Drag? = none,
) -> Badge? {
  full = (26.0 * camera.scale).clamp(7.5, 12.0)
  least = min(10.0 * camera.scale, 4.5)
  ground = @ground(fossil, bench, camera, chosen, dragging)
  usual = camera.to_screen(bench.place(fossil, @slab, @spot))
  place = try ground.search(usual, heading.rotation(bench.pose(@slab).heading), least, 0.8 * full)

  // A number is sharper if it's on a whole pixel.
  sharp = place.map(it => it.round())
  center = if ground.room_at(sharp) >= 0.8 * full { sharp } else { place }
  Badge { number: @slab + 1, center, radius: min(full, ground.room_at(center)) }
}

// A slab's outline and what's in its number's way, in pixels.
type Ground { outline: List<Point>, obstacles: List<List<Point>>, knob: Point? }

fn Label.ground(
  self,
  fossil: Fossil,
  bench: Bench,
  camera: Camera,
  chosen: Int?,
  dragging: Drag?,
) -> Ground {
  outline = bench.outline(fossil, @slab)
  order = drag.stacking(bench, chosen)
  above = order[(order.find(@slab) else panic("every slab is in the pile")) + 1..]
  bounds = Bounds.round(outline)
  covers = above.map(it => bench.outline(fossil, it)).filter(it => Bounds.round(it).meets(bounds))

  (matrix, origin) = (bench.pose(@slab).matrix(), bench.place(fossil, @slab, point(0.0, 0.0)))
  clues = @clues.map(clue => clue.map(it => origin + matrix.apply(it)))
  knob = if dragging is some(it) and it.grip == :turn {
    some(it.to)
  } else {
    chosen.map(slab => Handles.round(bench, slab, camera).knob)
  }

  Ground {
    outline: outline.map(it => camera.to_screen(it)),
    obstacles: (covers + clues).map(obstacle => obstacle.map(it => camera.to_screen(it))),
    knob,
  }
}

// The radius of the largest number that fits here. It's negative where the slab doesn't show.
fn Ground.room_at(self, place: Point) -> F64 {
  var room = depth_in(@outline, place)
  if @knob is some(knob) { room = min(room, distance(place, knob) - knob_radius) }
  for obstacle in @obstacles { room = min(room, -depth_in(obstacle, place)) }
  room
}

// The usual place if it has `enough` room, or else another that has. Failing that it's the
// roomiest, as long as that has more than `least`.
//
// This halves squares that turn with the slab. The room can't grow by more than the way that one
// goes, so a square is dropped once its middle shows that it has nothing much better.
fn Ground.search(self, usual: Point, turn: Matrix, least: F64, enough: F64) -> Point? {
  corners = [point(-1.0, -1.0), point(1.0, -1.0), point(1.0, 1.0), point(-1.0, 1.0)]
  var best: Point? = none, most = least
  var middles: List<Point> = [usual]
  var half_side = @outline.map(it => distance(it, usual)).max() else 0.0
  while not middles.is_empty() {
    squares = middles.map(it => (it, @room_at(it)))
    for (middle, room) in squares {
      if room > most { (best, most) = (some(middle), room) }
    }

    if most >= enough { break }

    hopeful = squares.filter(((_, room)) => room + half_side * F64(2.0).sqrt() > 1.1 * most)
    half_side /= 2.0
    middles =
      hopeful.flat_map(((middle, _)) => corners.map(it => middle + turn.apply(it) * half_side))
  }

  best
}
