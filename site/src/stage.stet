// The canvas, and the loop that keeps it painted.
import browser
import ./game
import ./paint/ink
import ./paint/slab { Artwork }
import ./paint/workbench { Scene }
import ./rules/plane { point }
import ./viewport

fn keep_painted(canvas: HTMLCanvasElement) {
  pen = canvas.get_context("2d") else return
  var artwork = Artwork(game.fossil)
  var painted: Scene? = none
  loop {
    _ = await Window.next_frame()
    size = point(F64(max(canvas.client_width, 1)), F64(max(canvas.client_height, 1)))
    if size != viewport.size { viewport.resize(size) }
    if artwork.find != game.fossil.find { artwork = Artwork(game.fossil) }

    scene = Scene { bench: game.bench, camera: viewport.camera, size }
    if painted == scene { continue }

    ink.begin(pen, size)
    workbench.paint(pen, game.fossil, artwork, scene)
    painted = scene
  }
}

pub view Stage() {
  <div class="stage">
    <canvas
      id="bench"
      role="img"
      aria-label="The bench"
      on.mount={await keep_painted(element)}
    ></canvas>
  </div>
}
