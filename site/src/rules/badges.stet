// Where a slab's number is drawn, and how large. It's at its label's usual spot while there's room
// for it there, and otherwise elsewhere on the slab. Lengths are in pixels, unless they say not.
import ./bench { Bench }
import ./camera { Camera }
import ./drag { Drag, Handles, knob_radius }
import ./fossil { Fossil }
import ./heading
import ./labels { Label }
import ./outlines { depth_in }
import ./plane { Bounds, Matrix, Point, distance, point }

// A badge grows with the zoom, from a size that's easy to read up to one that hides little.
const full_radius_mm = 26.0
const smallest_full_radius = 7.5
const largest_full_radius = 12.0

// It shrinks to this share of its full size before it leaves its usual spot.
const share_to_stay = 0.8

// It's hidden if there's no room for a dab 9 pixels across, which is about the least that can be
// read. Zoomed far out, a whole slab may be narrower than that, so there 2 cm will do.
const least_radius = 4.5
const least_radius_mm = 10.0

// The search gives up on a square that can't beat the best room by this factor, so that it ends.
const worthwhile_gain = 1.1

pub data Badge { number: Int, center: Point, radius: F64 }

// A number is all on the part of its slab that shows, and off the clues and the knob. It's drawn
// smaller if it has to be, and is none if there's no room even for that.
pub fn badge_for(
  label: Label,
  fossil: Fossil,
  bench: Bench,
  camera: Camera,
  chosen: Int?,
  dragging: Drag? = none,
) -> Badge? {
  full = (full_radius_mm * camera.scale).clamp(smallest_full_radius, largest_full_radius)
  (least, enough) = (min(least_radius_mm * camera.scale, least_radius), share_to_stay * full)
  ground = Ground(label, fossil, bench, camera, chosen, dragging)
  usual = camera.to_screen(bench.place(fossil, label.slab, label.spot))
  place = try ground.search(usual, heading.rotation(bench.pose(label.slab).heading), least, enough)

  // A number is sharper if it's on a whole pixel.
  sharp = place.map(it => it.round())
  center = if ground.room_at(sharp) >= enough { sharp } else { place }
  Badge { number: label.slab + 1, center, radius: min(full, ground.room_at(center)) }
}

// A slab's outline and what's in its number's way.
type Ground { outline: List<Point>, obstacles: List<List<Point>>, knob: Point? }

fn Ground.new(
  label: Label,
  fossil: Fossil,
  bench: Bench,
  camera: Camera,
  chosen: Int?,
  dragging: Drag?,
) -> Ground {
  outline = bench.outline(fossil, label.slab)
  order = drag.stacking(bench, chosen)
  above = order[(order.find(label.slab) else panic("every slab is in the pile")) + 1..]
  bounds = Bounds.round(outline)
  covers = above.map(it => bench.outline(fossil, it)).filter(it => Bounds.round(it).meets(bounds))

  (matrix, origin) =
    (bench.pose(label.slab).matrix(), bench.place(fossil, label.slab, point(0.0, 0.0)))
  clues = label.clues.map(clue => clue.map(it => origin + matrix.apply(it)))
  knob = if dragging is some(it) and it.grip == :turn {
    some(it.to)
  } else {
    chosen.map(slab => Handles.round(bench, slab, camera).knob)
  }

  Ground {
    outline: outline.map(it => camera.to_screen(it)),
    obstacles: (covers + clues).map(obstacle => obstacle.map(it => camera.to_screen(it))),
    knob,
  }
}

// The radius of the largest number that fits here. It's negative where the slab doesn't show.
fn Ground.room_at(self, place: Point) -> F64 {
  var room = depth_in(@outline, place)
  if @knob is some(knob) { room = min(room, distance(place, knob) - knob_radius) }
  for obstacle in @obstacles { room = min(room, -depth_in(obstacle, place)) }
  room
}

// The usual place if it has `enough` room, or else another that has. Failing that it's the
// roomiest, as long as that has more than `least`.
//
// This halves squares that turn with the slab. The room can't grow by more than the way that one
// goes, so a square is dropped once its middle shows that it has nothing much better.
fn Ground.search(self, usual: Point, turn: Matrix, least: F64, enough: F64) -> Point? {
  corners = [point(-1.0, -1.0), point(1.0, -1.0), point(1.0, 1.0), point(-1.0, 1.0)]
  var best: Point? = none, most = least
  var middles: List<Point> = [usual]
  var half_side = @outline.map(it => distance(it, usual)).max() else 0.0
  while not middles.is_empty() {
    squares = middles.map(it => (it, @room_at(it)))
    for (middle, room) in squares {
      if room > most { (best, most) = (some(middle), room) }
    }

    if most >= enough { break }

    hopeful =
      squares.filter(((_, room)) => room + half_side * F64(2.0).sqrt() > worthwhile_gain * most)
    half_side /= 2.0
    middles =
      hopeful.flat_map(((middle, _)) => corners.map(it => middle + turn.apply(it) * half_side))
  }

  best
}
