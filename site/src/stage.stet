// The canvas, and the loop that keeps it painted.
import browser
import ./game
import ./paint/ink
import ./paint/slab { Artwork }
import ./paint/workbench { Scene }
import ./rules/camera { Camera }
import ./rules/plane { point }

fn keep_painted(canvas: HTMLCanvasElement) {
  context = canvas.get_context("2d") else return
  artwork = Artwork(game.fossil)
  var painted: Scene? = none
  loop {
    _ = await Window.next_frame()
    size = point(F64(canvas.client_width), F64(canvas.client_height))
    scene = Scene {
      bench: game.bench,
      camera: Camera.showing(game.bench.bounds(game.fossil), size),
      size,
    }

    if painted == scene { continue }

    ink.begin(context, size)
    workbench.paint(context, game.fossil, artwork, scene)
    painted = scene
  }
}

pub view Stage() {
  <div class="stage">
    <canvas
      id="bench"
      role="img"
      aria-label="The bench"
      on.mount={await keep_painted(element)}
    ></canvas>
  </div>
}
