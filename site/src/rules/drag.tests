import ./helpers { five_slabs, laid_out }
import ./pose

const half_size = Camera { origin: point(400.0, 300.0), scale: 0.5 }

fn after_drag(grip: Grip, from: Point, to: Point) -> pose.Pose {
  fossil = five_slabs()
  var bench = laid_out(fossil)
  center = half_size.to_screen(bench.pose(2).at)
  Drag { slab: 2, grip, camera: half_size, from: center + from, to: center + to }.apply(
    fossil,
    edit bench,
  )
  pose.Pose { ..bench.pose(2), at: bench.pose(2).at - fossil.slabs[2].pivot() }
}

test "a slab follows the pointer, the knob and the ring" {
  expect distance(after_drag(:slide, point(0.0, 0.0), point(10.0, -5.0)).at, point(20.0, -10.0))
    < 1e-9
  expect after_drag(:turn, point(0.0, -90.0), point(30.0, 0.0)).heading == 900

  pulled = after_drag(:stretch, point(50.0, 0.0), point(0.0, 150.0))
  expect distance(pulled.place(point(15.0, 10.0)), point(10.0, 15.0)) < 1e-6
}

test "a loose slab that lies on joined ones is the one that's picked up" {
  fossil = five_slabs()
  var bench = laid_out(fossil)
  bench.merge(fossil, 3, 4)
  bench.slide(0, bench.pose(4).at - bench.pose(0).at)
  pixel = half_size.to_screen(bench.pose(4).at)
  expect target(fossil, bench, half_size, 4, pixel) == (0, Grip.slide)
  expect target(fossil, bench, half_size, 4, pixel + point(50.0, 0.0)) == (4, Grip.stretch)
  expect target(fossil, bench, half_size, none, point(5000.0, 0.0)) is none
}

test "the knob moves below a shell that's near the top of the canvas" {
  bench = Bench.loose([pose.Pose { at: point(0.0, -500.0) }])
  expect Handles.round(bench, 0, half_size).knob == point(400.0, 142.0)
}
