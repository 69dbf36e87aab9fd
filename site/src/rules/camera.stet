// Which part of the bench is on the screen.
import ./plane { Bounds, Point }

pub const most_scale = 3.0

// A small canvas zooms out further, so that it has room for any fossil.
pub fn least_scale(size: Point) -> F64 { min(0.08, min(size.x, size.y) / 4000.0) }

// The bench's origin is drawn at `origin`, and a millimeter is `scale` pixels long.
pub data Camera { origin: Point, scale: F64 }

pub fn Camera.to_screen(self, spot: Point) -> Point { @origin + spot * @scale }
pub fn Camera.to_bench(self, pixel: Point) -> Point { (pixel - @origin) / @scale }

// Shows all of `bounds` in the middle of a canvas, with a margin for the handles.
pub fn Camera.showing(bounds: Bounds, size: Point) -> Camera {
  room = (size - 0.14 * min(size.x, size.y)) / (bounds.size() + 1.0)
  scale = min(room.x, room.y).clamp(least_scale(size), 1.0)
  Camera { origin: size / 2.0 - bounds.center() * scale, scale }
}

pub fn Camera.shows(self, bounds: Bounds, size: Point) -> Bool {
  (low, high) = (@to_screen(bounds.low), @to_screen(bounds.high))
  low.x >= 0.0 and low.y >= 0.0 and high.x <= size.x and high.y <= size.y
}

pub fn Camera.centered_on(self, spot: Point, size: Point) -> Camera {
  Camera { origin: size / 2.0 - spot * @scale, scale: @scale }
}

// Goes a share of the way to `goal`, and all of it once the rest can't be seen.
pub fn Camera.toward(self, goal: Camera, share: F64) -> Camera {
  if plane.distance(@origin, goal.origin) + 1000.0 * (@scale - goal.scale).abs() < 0.5 {
    return goal
  }

  Camera { origin: @origin.mix(goal.origin, share), scale: @scale + (goal.scale - @scale) * share }
}

test "a wide bench fills the width of the canvas, less its margin" {
  bounds = Bounds { low: plane.point(100.0, 0.0), high: plane.point(1559.0, 100.0) }
  camera = Camera.showing(bounds, plane.point(800.0, 500.0))
  expect camera.scale == 0.5 and camera.to_screen(bounds.center()) == plane.point(400.0, 250.0)
  expect camera.to_bench(camera.to_screen(bounds.low)) == bounds.low
}
