import math { tau }
import random
import ./fossil { Find }
import ./heading { Heading }
import ./helpers { five_slabs, laid_out }
import ./outlines { encloses }
import ./pose { Pose }
import ./strain { Strain }
import ./unpacking

const life_size = Camera { origin: point(0.0, 0.0), scale: 1.0 }

fn all_badges(fossil: Fossil, bench: Bench, camera: Camera) -> List<Badge> {
  List
    .filled_by(fossil.slabs.size, slab => slab)
    .filter_map(slab => badge_for(Label(fossil, slab), fossil, bench, camera, none))
}

test "on a phone, every slab arrives with its number showing, large enough to read" (find: Find) {
  fossil = Fossil(find)
  bench = unpacking.unpack(fossil, unpacking.tall_aspect)
  shown = all_badges(fossil, bench, Camera.showing(bench.bounds(fossil), point(360.0, 350.0)))
  expect shown.map(it => it.number) == List.filled_by(find.quarry.slab_count, i => i + 1)
  expect shown.all(it => it.radius >= 4.5)
}

test "a number is on its slab and off its clues, at any stretch, heading and zoom" (
  find: Find,
  angle: u8,
  facing: Heading,
  zoom: u8,
) {
  fossil = Fossil(find)
  strain = Strain.along(F64(angle), 1.0 + F64(angle % 3) / 2.0)
  bench = Bench.loose(List.filled_by(fossil.slabs.size, i => Pose {
    strain,
    heading: facing,
    at: point(5000.0 * F64(i), 0.0),
  }))

  camera = Camera { origin: point(0.3, 0.7), scale: 0.08 * F64(1.0143).pow(F64(zoom)) }
  for i, badge in all_badges(fossil, bench, camera) {
    slab = fossil.slabs[i]
    sections = slab.clue_bones().flat_map(it => fossil.bone(it).bone.sections)
    expect encloses(bench.outline(fossil, i), camera.to_bench(badge.center))
    for step in 0..40 {
      pixel = badge.center + plane.direction(tau * F64(step) / 40.0) * badge.radius
      spot = slab.pivot() + bench.pose(i).offset_under(camera.to_bench(pixel))
      expect slab.shells().all(it => distance(it.center, spot) > it.radius)
      expect sections.all(it => distance(it.center, spot) > 0.8 * it.radius)
    }
  }
}

test "a number doesn't show through a slab that lies on it" {
  fossil = five_slabs()
  var bench = laid_out(fossil)
  bench.slide(4, Label(fossil, 0).spot - bench.pose(4).at)
  shown = all_badges(fossil, bench, life_size)
  expect shown.size == 5
    and shown.filter(it => encloses(bench.outline(fossil, 4), it.center)).map(it => it.number)
      == [5]
}

test "a slab that's buried has no number" {
  fossil = Fossil(Find { quarry: :fold, number: 1 })
  var bench = laid_out(fossil)
  for slab in 0..9 { bench.slide(slab, -bench.pose(slab).at) }
  numbers = all_badges(fossil, bench, life_size).map(it => it.number)
  expect numbers.has(9) and not numbers.has(1)
}

test "a number makes way for the knob wherever that's dragged" {
  fossil = five_slabs()
  (bench, label) = (laid_out(fossil), Label(fossil, 0))
  turning = Drag { slab: 1, grip: :turn, camera: life_size, from: point(0.0, 0.0), to: label.spot }
  badge = badge_for(label, fossil, bench, life_size, 1, dragging: turning) else panic("it's hidden")
  expect distance(badge.center, label.spot) >= badge.radius + 15.5
}

test "Lagoon 6's third slab, turned a little, doesn't have its number on the knob" {
  fossil = Fossil(Find { quarry: :lagoon, number: 6 })
  var bench = unpacking.unpack(fossil, unpacking.wide_aspect)
  camera = Camera.showing(bench.bounds(fossil), point(940.0, 699.0))
  bench.turn(2, 400)
  bench.slide(2, point(-140.0, -900.0))
  badge = badge_for(Label(fossil, 2), fossil, bench, camera, 2) else panic("it's hidden")
  expect distance(badge.center, drag.Handles.round(bench, 2, camera).knob) >= badge.radius + 15.5
}

// The middle of a disc, and points round its edge.
fn disc(center: Point, radius: F64) -> List<Point> {
  [center] + List.filled_by(16, i => center + plane.direction(tau * F64(i) / 16.0) * radius)
}

// A bench as it's drawn.
type Sight { fossil: Fossil, bench: Bench, camera: Camera, chosen: Int? }

// Whether a disc is all on this slab as a click finds it, and hides neither a clue nor the knob.
fn Sight.has_room(self, slab: Int, center: Point, radius: F64) -> Bool {
  if @chosen is some(held)
      and distance(center, drag.Handles.round(@bench, held, @camera).knob) < radius + 15.5 {
    return false
  }

  own = @fossil.slabs[slab]
  sections = own.clue_bones().flat_map(it => @fossil.bone(it).bone.sections)
  disc(center, radius).map(it => @camera.to_bench(it)).all(at => {
    spot = own.pivot() + @bench.pose(slab).offset_under(at)
    drag.slab_on_top(@fossil, @bench, @chosen, at) == slab
      and own.shells().all(it => distance(it.center, spot) > it.radius)
      and sections.all(it => distance(it.center, spot) > 0.8 * it.radius)
  })
}

type Layout = joined | heaped

test "however slabs overlap, a number is on what shows of its own, unless there's no room" (
  find: Find,
  layout: Layout,
  seed: u8,
  zoom: u8,
) {
  set_time_limit(120s)
  fossil = Fossil(find)
  var rng = random.new(seed), bench = unpacking.unpack(fossil, unpacking.wide_aspect)
  count = fossil.slabs.size
  if layout == :joined {
    bench = Bench.whole(fossil, bench.shape().strains, rng.below(3600))
  } else {
    for slab in 0..count {
      bench.slide(slab, point(rng.float(), rng.float()) * 400.0 - bench.pose(slab).at)
    }
  }

  camera = Camera { origin: point(0.3, 300.7), scale: 0.08 * F64(1.0143).pow(F64(zoom)) }
  chosen: Int? = if seed % 2 == 0 { none } else { rng.below(count) }
  sight = Sight { fossil, bench, camera, chosen }
  for slab in 0..count {
    if badge_for(Label(fossil, slab), fossil, bench, camera, chosen) is some(badge) {
      expect badge.radius > 0.0 and sight.has_room(slab, badge.center, 0.999 * badge.radius)
      continue
    }

    // This has room for the smallest number, and for the margin that's left round a clue.
    ample = min(6.0, 16.0 * camera.scale) + 12.0 * camera.scale
    for spot in labels.grid_over(Bounds.round(bench.outline(fossil, slab))) {
      is_covered = drag.slab_on_top(fossil, bench, chosen, spot) != slab
      expect is_covered or not sight.has_room(slab, camera.to_screen(spot), ample)
    }
  }
}
