// The keyboard's commands. One list feeds the keys and the help sheet.
import widgets/shortcuts { Command }
import ./game
import ./moves
import ./rules/bench { Bench }
import ./rules/nudge { Nudge }
import ./viewport

pub type Order =
  | next_slab
  | nudge(Nudge)
  | let_go
  | undo
  | redo
  | tidy
  | start_over
  | zoom_in
  | zoom_out
  | show_all

pub const all: List<Command<Order>> = [
  Command { id: Order.next_slab, label: "Pick the next slab", keys: "n" },
]
  + Nudge.all.map(it => Command { id: Order.nudge(it), label: it.label, keys: it.keys })
  + [
    Command { id: Order.let_go, label: "Call off a drag, or drop the slab", keys: "escape" },
    Command { id: Order.undo, label: "Undo", keys: "mod+z" },
    Command { id: Order.redo, label: "Redo", keys: "mod+shift+z" },
    Command { id: Order.tidy, label: "Tidy the bench", keys: "t" },
    // It takes Shift, because R is beside the keys that turn and stretch.
    Command { id: Order.start_over, label: "Start over", keys: "shift+r" },
    Command { id: Order.zoom_in, label: "Zoom in", keys: "plus" },
    Command { id: Order.zoom_out, label: "Zoom out", keys: "-" },
    Command { id: Order.show_all, label: "Show all", keys: "0" },
  ]

// Most keyboards need Shift to type +, and that counts as another shortcut.
const shifted_plus = Command { id: Order.zoom_in, label: "Zoom in", keys: "shift+plus" }

var listener = shortcuts.Listener()

pub fn press(event: KeyEvent) {
  if game.is_flying {
    if event.key == "Escape" { game.land() }
    return
  }

  // With no slab to move, the arrows are left to scroll the page.
  available = all.filter(it => it.id is not :nudge(_) or moves.chosen is not none)
  order = @listener.press(event, available + [shifted_plus]) else return
  match order {
    :next_slab => choose_next()
    :nudge(step) => moves.nudge(step, is_repeat: event.repeat)
    :let_go => if moves.drag is none { moves.choose(none) } else { moves.cancel_drag() }
    :undo => moves.undo()
    :redo => moves.redo()
    :tidy => tidy()
    :start_over => start_over()
    :zoom_in => viewport.zoom(2.0)
    :zoom_out => viewport.zoom(0.5)
    :show_all => viewport.show_all()
  }
}

pub fn choose_next() {
  moves.choose_next()
  viewport.show_chosen()
}

pub fn tidy() {
  moves.tidy(viewport.size.x / viewport.size.y)
  viewport.show_all()
}

pub fn start_over() {
  moves.start_over()
  viewport.show_all()
}

pub fn bring_back(work: Bench) {
  moves.bring_back(work)
  viewport.show_all()
}
