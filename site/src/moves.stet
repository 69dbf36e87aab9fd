// What the player can do on the bench: pick a slab, drag it or nudge it, and the rest.
import ./game
import ./rules/bench { Bench }
import ./rules/cues
import ./rules/drag { Drag }
import ./rules/joining
import ./rules/nudge { Nudge }
import ./rules/plane { Point }
import ./rules/unpacking
import ./rules/verdict { judge }
import ./sound

pub var chosen: Int? = none
pub var drag: Drag? = none

// The bench as the chosen slab's latest nudge left it.
var last_nudged: Bench? = none

// The bench as it would be if the drag were let go now.
pub fn dragged_bench() -> Bench {
  var moved = copy game.resting
  if @drag is some(drag) { drag.apply(game.fossil, edit moved) }
  moved
}

pub fn choose(slab: Int?) {
  @drag = none
  @last_nudged = none
  @chosen = slab
}

pub fn choose_next() { choose(((@chosen else -1) + 1) % game.fossil.slabs.size) }

pub fn begin_drag(drag: Drag) {
  choose(drag.slab)
  @drag = drag
}

pub fn drag_to(pixel: Point) {
  if edit @drag is some(drag) { drag.to = pixel }
}

pub fn cancel_drag() { @drag = none }

pub fn finish_drag() {
  ended = copy @drag else return
  moved = dragged_bench()
  @drag = none
  put_down(ended.slab, moved)
}

// A key that's held down makes one step to undo, as long as nothing comes between its repeats.
pub fn nudge(step: Nudge, is_repeat: Bool = false) {
  slab = @chosen else return
  if @drag is not none { return }

  var moved = copy game.resting
  step.apply(game.fossil, edit moved, slab)
  put_down(slab, moved, is_same_step: is_repeat and @last_nudged == game.resting)
  @last_nudged = game.resting
}

// A slab joins whichever neighbors it's put down against.
fn put_down(slab: Int, take moved: Bench, is_same_step: Bool = false) {
  _ = joining.join(game.fossil, edit moved, slab)
  (before, after) = (judge(game.fossil, game.resting.shape()), judge(game.fossil, moved.shape()))
  if cues.cue(before, after, game.has_guides) is some(cue) { sound.play(cue) }
  game.make_move(moved, is_same_step: is_same_step)
}

pub fn tidy(aspect: F64) {
  cancel_drag()
  var tidied = copy game.resting
  unpacking.tidy(game.fossil, edit tidied, aspect)
  game.make_move(tidied)
}

pub fn start_over() { replace_bench(game.as_it_arrives(game.fossil)) }

pub fn bring_back(work: Bench) { replace_bench(work) }

fn replace_bench(bench: Bench) {
  cancel_drag()
  @last_nudged = none
  game.make_move(bench)
}

pub fn undo() {
  cancel_drag()
  game.undo()
}

pub fn redo() {
  cancel_drag()
  game.redo()
}

pub fn take_off() {
  choose(none)
  game.take_off()
}
