// What the pointer can take hold of, and what dragging it does.
import ./bench { Bench }
import ./camera { Camera }
import ./fossil { Fossil }
import ./heading
import ./outlines
import ./plane { Point, angle_of, distance, point }
import ./shells { full_shell_radius }
import ./strain { Strain }

// Pulling the ring out by this many pixels stretches a slab by half. It's geared down, because the
// last few percent need a fine touch.
const pixels_for_half_again = 100.0

// In pixels, with its rim.
pub const knob_radius = 15.5

pub type Grip = slide | turn | stretch

// The ring round the chosen slab's pivot, and the knob that turns it, in pixels.
pub data Handles { center: Point, radius: F64, knob: Point }

pub fn Handles.round(bench: Bench, slab: Int, camera: Camera) -> Handles {
  center = camera.to_screen(bench.pose(slab).at)
  radius = max(2.1 * full_shell_radius * camera.scale, 50.0)
  stalk = radius + 42.0
  has_room_above = center.y - stalk > 18.0
  Handles { center, radius, knob: center + point(0.0, if has_room_above { -stalk } else { stalk }) }
}

pub fn Handles.grip_at(self, pixel: Point) -> Grip? {
  if distance(pixel, @knob) <= 22.0 { return :turn }
  if (distance(pixel, @center) - @radius).abs() <= 17.0 { return :stretch }
  none
}

// From the bottom of the pile to the top. Small groups lie on large ones, so none can be buried.
pub fn stacking(bench: Bench, chosen: Int?) -> List<Int> {
  List.filled_by(bench.pieces.size, i => i).sorted_by(slab => {
    is_held = chosen is some(held) and bench.are_joined(held, slab)
    (-bench.group_of(slab).size, is_held, bench.pieces[slab].group, chosen == slab)
  })
}

// The slab and the grip that a press at this pixel would take.
pub fn target(
  fossil: Fossil,
  bench: Bench,
  camera: Camera,
  chosen: Int?,
  pixel: Point,
) -> (Int, Grip)? {
  if chosen is some(slab) and Handles.round(bench, slab, camera).grip_at(pixel) is some(grip) {
    return (slab, grip)
  }

  (try slab_on_top(fossil, bench, chosen, camera.to_bench(pixel)), Grip.slide)
}

pub fn slab_on_top(fossil: Fossil, bench: Bench, chosen: Int?, spot: Point) -> Int? {
  stacking(bench, chosen).last_where(it => outlines.encloses(bench.outline(fossil, it), spot))
}

// `from` and `to` are pixels, under the camera as it was when the drag began.
pub data Drag { slab: Int, grip: Grip, camera: Camera, from: Point, to: Point }

// The stretch runs along the line from the pivot to the pointer.
pub fn Drag.pull(self, bench: Bench) -> Strain {
  center = @camera.to_screen(bench.pose(@slab).at)
  outward = distance(@to, center) - distance(@from, center)
  Strain.along(angle_of(@to - center), F64(1.5).pow(outward / pixels_for_half_again))
}

// The whole drag is applied to the bench as it was at the start, so it can be called off.
pub fn Drag.apply(self, fossil: Fossil, edit bench: Bench) {
  claim bench.shape().groups == old bench.shape().groups
  claim @grip == :stretch or identical(bench.shape(), old bench.shape())

  center = @camera.to_screen(bench.pose(@slab).at)
  match @grip {
    :slide => bench.slide(@slab, (@to - @from) / @camera.scale)
    :turn =>
      bench.turn(@slab, heading.from_radians(angle_of(@to - center) - angle_of(@from - center)))
    :stretch => bench.stretch(fossil, @slab, @pull(bench))
  }
}
