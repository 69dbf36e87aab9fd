import test_tabs { css, role }
import ./player { Player }
import ./rules/heading
import ./rules/plane { distance, point }
import ./rules/strain { Strain }
import ./checks/walkthrough { Walkthrough }
import ./tabs { cliffs, dig_in, joins, lagoon, progress, settle, tallies }

with test_tabs

test "keys pick, slide and turn a slab, and each step can be undone and redone" {
  me = Player()
  before = me.bench()
  me.tab.press("right")
  expect me.bench() == before and me.tab.is_disabled("Undo")

  for key in ["n", "n", "right", "right", "up", "e"] { me.tab.press(key) }
  after = me.bench()
  expect distance(after.pose(1).at, before.pose(1).at + point(40.0, -20.0)) < 1e-6
  expect after.pose(1).heading == heading.turned(before.pose(1).heading, 100)

  for _ in 0..4 { me.tab.press("ctrl+z") }
  expect me.bench().pose(1).heading == before.pose(1).heading and me.tab.is_disabled("Undo")
  for _ in 0..4 { me.tab.click("Redo") }
  expect me.bench() == after and me.tab.is_disabled("Redo")
}

// Presses Tab until this control has the focus, and then Enter.
fn press_by_keys(me: Player, target: Str) {
  for _ in 0..40 {
    if me.tab.is_focused(target) { break }
    me.tab.press("tab")
  }

  expect me.tab.is_focused(target)
  me.tab.press("enter")
}

test "keys alone stretch and join a fossil, pick out a pair, fly it, and go on to the next" {
  set_time_limit(180s)
  me = Player()
  var chosen = -1
  for press in Walkthrough(me.fossil, me.bench()).presses {
    while chosen != press.slab {
      me.tab.press("n")
      chosen = (chosen + 1) % 3
    }

    me.tab.press(press.nudge.keys)
  }

  expect progress(me.tab) == ["3 of 3", "2 of 2", "4 of 4"]
  forearms = css(".pair", showing: "Forearm")
  press_by_keys(me, forearms)
  expect me.tab.attribute(forearms, "aria-pressed") == "true"

  press_by_keys(me, "Let it fly")
  expect me.tab.texts(css(".stamp")) == ["Accepted"]
  press_by_keys(me, "Next: Shale Cliffs")
  expect joins(me.tab) == "0 of 4"

  // The button that had the focus has gone, and the keys still reach the bench.
  me.tab.press("n")
  expect me.tab.has_text(css(".reading"), "Slab 1 of 5")
}

test "a held key is one step to undo, and a click on a slab is none" {
  me = Player()
  me.choose(0)
  expect me.tab.is_disabled("Undo")
  me.tab.key_down("down")
  for _ in 0..3 { me.tab.key_repeat("down") }
  me.tab.key_up("down")
  me.tab.click("Undo")
  expect me.tab.is_disabled("Undo")
}

test "Escape calls off a drag, and other keys don't disturb one" {
  me = Player()
  (before, from) = (me.bench(), me.shell(0))
  me.hold(from, from + point(80.0, 0.0))
  me.tab.press("1")
  me.tab.press("escape")
  me.tab.point_at(player.canvas(), from.x + 120.0, from.y)
  me.tab.pointer_up()
  expect me.bench() == before and me.tab.is_disabled("Undo")
}

test "tidying uncovers a slab that's under another, and a new fossil has nothing to undo" {
  set_time_limit(120s)
  me = Player()
  me.drag(me.shell(0), me.shell(1) + point(8.0, 8.0))
  me.tab.click("Tidy the bench")
  me.show_all()
  for slab in 0..3 { expect me.sees_shell_at(me.shell(slab)) }

  dig_in(me.tab, :cliffs)
  expect me.tab.is_disabled("Undo")
}

test "the help gives the tolerances, and keys don't reach the bench through it" {
  me = Player()
  me.tab.press("n")
  me.tab.click("How to play")
  expect me.tab.has_text(role(:dialog), "at least 95% round")
  me.tab.press("e")
  me.tab.click("Got it")
  expect me.tab.is_disabled("Undo")
}

test "a key that goes down just before a click ends can still be undone" {
  me = Player()
  before = me.bench()
  me.hold(me.shell(0), me.shell(0))
  me.tab.key_down("e")
  me.tab.pointer_up()
  for _ in 0..3 { me.tab.key_repeat("e") }
  me.tab.key_up("e")
  expect me.bench() != before and me.tab.is_enabled("Undo")
  me.tab.click("Undo")
  expect me.bench() == before
}

type Interruption = pick | pick_another | drag | undo | tidy | start_over

test "whatever happens while a key is held, one Undo takes back just what the key did next" {
  set_time_limit(180s)
  interruption = each(Interruption.all)
  me = Player()
  for key in ["n", "e"] { me.tab.press(key) }
  if interruption == :pick { me.tab.press("escape") }
  me.tab.key_down("down")
  match interruption {
    :pick | :pick_another => me.tab.click("Next slab")
    :drag => me.drag(me.shell(0), me.shell(0) + point(30.0, 0.0))
    :undo => me.tab.click("Undo")
    :tidy => me.tab.click("Tidy the bench")
    :start_over => me.tab.click("Start over")
  }

  before = me.bench()
  for _ in 0..2 { me.tab.key_repeat("down") }
  me.tab.key_up("down")
  expect me.bench() != before and me.tab.is_disabled("Redo")
  me.tab.click("Undo")
  expect me.bench() == before
}

test "tidying twice is one step to undo" {
  me = Player(find: cliffs(7))
  for key in ["n", "right"] { me.tab.press(key) }
  untidy = me.bench()
  for _ in 0..2 { me.tab.press("t") }
  me.tab.click("Undo")
  expect me.bench() == untidy
}

type IdleMove = tidy_again | stretch_at_the_limit | click_the_knob | pull_the_ring_and_return

test "a move that changes nothing makes no step to undo, and leaves Redo as it was" {
  set_time_limit(180s)
  idle = each(IdleMove.all)
  me = Player.with_joined(Strain.along(0.0, 2.0))
  untidy = me.bench()
  for key in ["n", "t", "e", "ctrl+z"] { me.tab.press(key) }
  me.show_all()

  handles = me.handles(0)
  ring = handles.center + point(handles.radius, 0.0)
  match idle {
    :tidy_again => me.tab.press("t")
    :stretch_at_the_limit => me.tab.press("1")
    :click_the_knob => me.drag(handles.knob, handles.knob)
    :pull_the_ring_and_return => {
      me.hold(ring, ring + point(40.0, 0.0))
      me.tab.point_at(player.canvas(), ring.x, ring.y)
      me.tab.pointer_up()
    }
  }

  expect me.tab.is_enabled("Redo")
  me.tab.click("Undo")
  expect me.bench() == untidy
}

test "Start over takes a restored fossil apart, keeps its tally, and is saved and undone as a move" {
  set_time_limit(180s)
  me = Player.with_joined(Strain {}, find: lagoon(7))
  accepted = me.bench()
  me.tab.click("Let it fly")
  me.tab.press("shift+r")
  expect me.bench() == accepted and not me.tab.is_visible("Start over")

  me.tab.reload()
  me.tab.click("Start over")
  expect progress(me.tab)[..2] == ["0 of 3", "0 of 2"]
  expect me.tab.texts(css(".pair"))[3] == "320 mm Wing finger 80% 401 mm"
  expect tallies(me.tab) == ["lagoon: 1 restored, at best 100% round"]

  me.tab.click("Undo")
  expect me.bench() == accepted and progress(me.tab) == ["3 of 3", "2 of 2", "4 of 4"]
  expect me.tab.is_disabled("Undo")
  me.tab.click("Redo")
  me.tab.reload()
  expect progress(me.tab)[..2] == ["0 of 3", "0 of 2"]
}

test "Start over is no step if it changes nothing" {
  set_time_limit(120s)
  me = Player(find: cliffs(8))
  me.tab.click("Start over")
  expect me.tab.is_disabled("Undo") and me.tab.stored(:local, "notebook") is none

  for key in ["n", "e"] { me.tab.press(key) }
  turned = me.bench()
  for _ in 0..2 { me.tab.click("Start over") }
  expect me.bench() != turned
  me.tab.click("Undo")
  expect me.bench() == turned
}

test "Start over by key calls off a drag, shows every slab as it arrived, and joins none" {
  set_time_limit(120s)

  // Its second slab arrives fitting a neighbor.
  me = Player(find: lagoon(499))
  arrived = me.bench()
  for key in ["n", "1", "e"] { me.tab.press(key) }
  me.show_all()
  (before, from) = (me.bench(), me.shell(1))
  me.hold(from, from + point(80.0, 0.0))
  for key in ["+", "+", "shift+r"] { me.tab.press(key) }
  me.tab.point_at(player.canvas(), from.x + 120.0, from.y)
  me.tab.pointer_up()
  settle()
  expect me.bench().looks_like(arrived)
  for slab in 0..3 { expect me.sees_shell_at(me.shell(slab)) }

  me.tab.press("ctrl+z")
  expect me.bench() == before
}

test "a held key's repeat never shares a step with Start over, even from the same bench" {
  me = Player()
  for key in ["n", "e"] { me.tab.press(key) }
  me.tab.key_down("q")
  me.tab.click("Undo")
  me.tab.click("Start over")
  arrived = me.bench()
  me.tab.key_repeat("q")
  me.tab.key_up("q")
  me.tab.click("Undo")
  expect me.bench() == arrived
}

// A line of pixels across the bench.
fn glimpse(me: Player) -> List<test_tabs.TestColor> {
  settle()
  List.filled_by(9, i => me.color_at(point(50.0 + 100.0 * F64(i), 250.0)))
}

test "the + key zooms in on a keyboard where it takes Shift" {
  me = Player()
  before = glimpse(me)
  me.tab.press("shift+=")
  expect glimpse(me) != before
}

test "every key that the help lists does something, as it's typed on a US keyboard" {
  set_time_limit(180s)
  me = Player()
  var idle = List<Text>()
  for command in all {
    if command.id == :show_all { me.tab.click("Zoom in") }
    before = (glimpse(me), me.bench(), me.tab.screen())
    me.tab.press(command.keys.replace("mod", "ctrl").replace("plus", "+"))
    if (glimpse(me), me.bench(), me.tab.screen()) == before { idle.push(command.label) }
  }

  expect idle == []
}
