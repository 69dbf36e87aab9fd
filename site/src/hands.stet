// The mouse and fingers. One pointer drags a slab or the mat, and two pinch.
import extra/gestures
import ./game
import ./moves
import ./rules/drag { Drag, Grip }
import ./rules/plane { point }
import ./shown
import ./viewport

// What a press would take hold of, for the cursor's sake.
pub var hover: Grip? = none

var pointers = gestures.Pointers.new()
var is_on_mat = false

fn target_of(event: PointerEvent) -> (Int, Grip)? {
  drag.target(game.fossil, shown.bench, viewport.camera, moves.chosen, point(event.x, event.y))
}

pub fn press(event: PointerEvent) {
  if event.button != 0 { return }
  @pointers.press(event)
  if @pointers.count() == 1 and target_of(event) is some((slab, grip)) {
    pixel = point(event.x, event.y)
    moves.begin_drag(Drag { slab, grip, camera: viewport.camera, from: pixel, to: pixel })
    @is_on_mat = false
  } else {
    moves.cancel_drag()
    @is_on_mat = true
  }
}

pub fn move(event: PointerEvent) {
  if @pointers.count() == 0 { @hover = target_of(event)?.1 }
  motion = @pointers.move(event) else return
  if @is_on_mat { viewport.follow(motion) } else { moves.drag_to(point(motion.x, motion.y)) }
}

pub fn lift(event: PointerEvent) {
  was_tap = @pointers.lift(event)
  if was_tap and @is_on_mat { moves.choose(none) }
  moves.finish_drag()
}

pub fn cancel(event: PointerEvent) {
  @pointers.cancel(event)
  moves.cancel_drag()
}
