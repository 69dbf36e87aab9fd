// The flight, on a canvas that covers the bench and fades from clear to sky.
import browser
import ./game
import ./paint/flyer
import ./paint/ink
import ./paint/sky
import ./rules/flight { Attitude, ease }
import ./rules/heading
import ./rules/plane { Point, point }
import ./shown
import ./viewport

// Someone who prefers less motion sees just this moment.
const still_seconds = 5.0

pub view Flight() {
  <canvas
    id="sky"
    role="img"
    aria-label="The pterosaur in flight"
    on.mount={await play(element)}
  ></canvas>
}

fn play(canvas: HTMLCanvasElement) {
  pen = canvas.get_context("2d") else return
  is_still = Window.matches_media("(prefers-reduced-motion: reduce)")
  start = await Window.next_frame()
  var seconds = 0.0
  while game.is_flying {
    size = point(F64(max(canvas.client_width, 1)), F64(max(canvas.client_height, 1)))
    paint(pen, size, if is_still { still_seconds } else { seconds })
    seconds = (await Window.next_frame() - start) / 1000.0
  }
}

fn paint(pen: ink.Pen, size: Point, seconds: F64) {
  ink.begin(pen, size)
  pen.global_alpha = ease(seconds, 1.3, 3.0)
  sky.paint(pen, game.fossil.find.quarry, size, seconds)
  pen.global_alpha = ease(seconds, 0.0, 0.9)
  flyer.paint(pen, shown.creature, flight.attitude(shown.creature, resting(size), size, seconds))
}

// The animal wakes on top of its own bones. The bench's canvas is at the bottom of this one.
fn resting(size: Point) -> Attitude {
  shoulders = point(0.0, 0.0)
  slab = game.fossil.slab_at(shoulders)
  Attitude {
    at: viewport.camera.to_screen(shown.bench.place(game.fossil, slab, shoulders))
      + size
      - viewport.size,
    scale: viewport.camera.scale,
    yaw: heading.radians(shown.bench.pose(slab).heading),
  }
}
