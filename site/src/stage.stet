// The canvas, and the loop that keeps it painted.
import browser
import icons { Icon }
import notices { Notices }
import extra/gestures
import extra/zoomable/buttons
import ./commands
import ./game
import ./gauges
import ./hands
import ./moves
import ./paint/ink
import ./paint/workbench { Scene }
import ./rules/advice
import ./rules/plane { point }
import ./shown
import ./studio
import ./takeoff { Flight }
import ./viewport

fn keep_painted(canvas: HTMLCanvasElement) {
  pen = canvas.get_context("2d") else return
  var painted: Scene? = none
  var last_frame = 0.0
  loop {
    now = await Window.next_frame()
    viewport.glide(now - last_frame)
    last_frame = now
    size = point(F64(max(canvas.client_width, 1)), F64(max(canvas.client_height, 1)))
    if size != viewport.size { viewport.resize(size) }

    scene = Scene {
      bench: shown.bench,
      camera: viewport.camera,
      size,
      chosen: moves.chosen,
      drag: moves.drag,
      meeting: shown.meeting,
      marked: gauges.marked,
      clue_readings: shown.clue_readings,
      shows_numbers: not game.is_flying,
    }

    if painted == scene { continue }

    ink.begin(pen, size)
    workbench.paint(pen, game.fossil, studio.artwork(), scene)
    painted = scene
  }
}

pub view Stage() {
  live next_step = advice.advise(game.fossil, shown.verdict, moves.chosen, shown.meeting)

  <div class="stage">
    <p class="advice" class.done={@next_step == :fly} role="status">
      {@next_step.text(game.fossil)}
    </p>
    <canvas
      id="bench"
      role="img"
      aria-label="The bench"
      class="over-{hands.hover?.name else "mat"}"
      on.pointerdown={hands.press(event)}
      on.pointermove={hands.move(event)}
      on.pointerup={hands.lift(event)}
      on.pointercancel={hands.cancel(event)}
      on.contextmenu.prevent={}
      on.wheel.prevent={viewport.follow(gestures.wheel(event, always_zooms: true))}
      on.mount={await keep_painted(element)}
    ></canvas>
    if game.is_flying {
      <Flight/>
    } else {
      <Tools/>
      <buttons.Buttons
        can_zoom_in={viewport.can_zoom_in}
        can_zoom_out={viewport.can_zoom_out}
        on.zoom={viewport.zoom(value)}
      />
    }
    <div class="notice-board"><Notices/><Notices status/></div>
  </div>
}

view Tools() {
  <div class="tools">
    <button
      class="icon"
      aria-label="Undo"
      data-tip="Undo"
      disabled={not game.can_undo}
      on.click={moves.undo()}
    >
      <Icon name={icons.undo_2}/>
    </button>
    <button
      class="icon"
      aria-label="Redo"
      data-tip="Redo"
      disabled={not game.can_redo}
      on.click={moves.redo()}
    >
      <Icon name={icons.redo_2}/>
    </button>
    <button
      class="icon"
      aria-label="Tidy the bench"
      data-tip="Tidy the bench"
      on.click={commands.tidy()}
    >
      <Icon name={icons.layout_grid}/>
    </button>
    <button
      class="icon"
      aria-label="Start over"
      data-tip="Start over"
      on.click={commands.start_over()}
    >
      <Icon name={icons.skip_back}/>
    </button>
  </div>
}
