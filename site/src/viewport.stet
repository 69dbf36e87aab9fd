// The camera over the bench.
import ./game
import ./rules/camera { Camera }
import ./rules/plane { Point, point }

pub var size = point(1.0, 1.0)
pub var camera = whole_bench()

fn whole_bench() -> Camera { Camera.showing(game.bench.bounds(game.fossil), @size) }

pub fn resize(new_size: Point) {
  @size = new_size
  @camera = whole_bench()
}

task frame_new_fossil {
  restart on game.fossil.find

  @camera = whole_bench()
}
