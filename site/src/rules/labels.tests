import math { tau }
import ./fossil { Find }
import ./heading { Heading }
import ./helpers { five_slabs, laid_out }
import ./pose { Pose }
import ./strain { Strain }
import ./unpacking

fn badges(fossil: Fossil, bench: Bench, camera: Camera) -> List<Badge> {
  List
    .filled_by(fossil.slabs.size, slab => slab)
    .filter_map(slab => Label(fossil, slab).badge(fossil, bench, camera, none))
}

test "on a phone, every slab arrives with its number showing, large enough to read" (find: Find) {
  fossil = Fossil(find)
  bench = unpacking.unpack(fossil, unpacking.tall_aspect)
  shown = badges(fossil, bench, Camera.showing(bench.bounds(fossil), point(360.0, 350.0)))
  expect shown.map(it => it.number) == List.filled_by(find.quarry.slab_count, i => i + 1)
  expect shown.all(it => it.radius >= 4.5)
}

test "a number is on its slab and off its clues, at any stretch, heading and zoom" (
  find: Find,
  angle: u8,
  facing: Heading,
  zoom: u8,
) {
  fossil = Fossil(find)
  strain = Strain.along(F64(angle), 1.0 + F64(angle % 3) / 2.0)
  bench = Bench.loose(List.filled_by(fossil.slabs.size, i => Pose {
    strain,
    heading: facing,
    at: point(5000.0 * F64(i), 0.0),
  }))

  camera = Camera { origin: point(0.3, 0.7), scale: 0.08 * F64(1.0143).pow(F64(zoom)) }
  for i, badge in badges(fossil, bench, camera) {
    slab = fossil.slabs[i]
    sections = slab.clue_bones().flat_map(it => fossil.bone(it).bone.sections)
    expect encloses(bench.outline(fossil, i), camera.to_bench(badge.center))
    for step in 0..40 {
      pixel = badge.center + plane.direction(tau * F64(step) / 40.0) * badge.radius
      spot = slab.pivot() + bench.pose(i).offset_under(camera.to_bench(pixel))
      expect slab.shells().all(it => distance(it.center, spot) > it.radius)
      expect sections.all(it => distance(it.center, spot) > 0.8 * it.radius)
    }
  }
}

test "a number doesn't show through a slab that lies on it" {
  fossil = five_slabs()
  var bench = laid_out(fossil)
  bench.slide(4, Label(fossil, 0).spot - bench.pose(4).at)
  numbers =
    badges(fossil, bench, Camera { origin: point(0.0, 0.0), scale: 1.0 }).map(it => it.number)
  expect numbers.has(5) and not numbers.has(1)
}

test "Lagoon 6's third slab, turned a little, doesn't have its number on the knob" {
  fossil = Fossil(Find { quarry: :lagoon, number: 6 })
  var bench = unpacking.unpack(fossil, unpacking.wide_aspect)
  camera = Camera.showing(bench.bounds(fossil), point(940.0, 699.0))
  bench.turn(2, 400)
  bench.slide(2, point(-140.0, -900.0))
  badge = Label(fossil, 2).badge(fossil, bench, camera, 2) else panic("it's hidden")
  expect distance(badge.center, drag.Handles.round(bench, 2, camera).knob) >= badge.radius + 15.5
}
