import test_tabs { css }
import ./player { Player, canvas }
import ./rules/fossil { Fossil }
import ./rules/heading
import ./rules/plane { distance }
import ./tabs { lagoon_7, large_window, next_frame, open_link, plain_link, settle }

with test_tabs

test "a dragged slab is drawn under the pointer, and is still there after a reload" {
  me = Player()
  (before, from, scale) = (me.bench(), me.shell(1), me.camera().scale)
  me.hold(from, from + point(60.0, 40.0))
  next_frame()
  expect me.sees_shell_at(from + point(60.0, 40.0)) and not me.sees_shell_at(from)
  me.tab.pointer_up()
  expect distance(me.bench().pose(1).at, before.pose(1).at + point(60.0, 40.0) / scale) < 2.0
  me.tab.reload()
  next_frame()
  expect me.sees_shell_at(me.shell(1)) and me.bench().pose(0) == before.pose(0)
}

test "one pull on the ring can make a shell round, and the knob turns its slab" {
  set_time_limit(120s)
  me = Player()
  me.unsquash(0)
  expect me.bench().pose(0).strain.roundness() > 0.98
  me.turn_to(0, 450)
  expect heading.between(me.bench().pose(0).heading, 450) < 10
}

test "a touch that's interrupted, or joined by a second finger, moves nothing" {
  me = Player()
  (before, from) = (me.bench(), me.shell(0))
  me.tab.finger_down(canvas(), from.x, from.y)
  me.tab.finger_move(canvas(), from.x + 50.0, from.y)
  me.tab.cancel_touch()
  next_frame()
  expect me.sees_shell_at(from)

  me.tab.finger_down(canvas(), from.x, from.y)
  me.tab.finger_move(canvas(), from.x + 50.0, from.y)
  me.tab.finger_down(canvas(), 20.0, 20.0, finger: 2)
  me.tab.finger_move(canvas(), from.x + 90.0, from.y)
  me.tab.finger_up()
  me.tab.finger_up(finger: 2)
  expect me.bench() == before
}

test "dragging the mat pans the view, and Show all brings it back" {
  me = Player()
  me.hold(point(5.0, 5.0), point(65.0, 45.0))
  me.tab.pointer_up()
  next_frame()
  expect me.sees_shell_at(me.shell(0) + point(60.0, 40.0)) and not me.sees_shell_at(me.shell(0))
  me.show_all()
  expect me.sees_shell_at(me.shell(0))
}

test "two fingers zoom the view about their middle, and move no slab" {
  set_time_limit(120s)
  tab = open_link(plain_link, size: large_window, has_touch: true)
  me = Player { tab, fossil: Fossil(lagoon_7) }
  tab.finger_down(canvas(), 420.0, 350.0)
  tab.finger_down(canvas(), 520.0, 350.0, finger: 2)
  tab.finger_move(canvas(), 370.0, 350.0)
  tab.finger_move(canvas(), 570.0, 350.0, finger: 2)
  tab.finger_up()
  tab.finger_up(finger: 2)
  settle()

  // The nearest shell is the only one that's still in view.
  middle = point(470.0, 350.0)
  shell = [0, 1, 2].map(slab => me.shell(slab)).min_by(it => distance(it, middle))
    else panic("there are three")
  expect me.sees_shell_at(middle + (shell - middle) * 2.0, zoom: 2.0)
    and not me.sees_shell_at(shell)
  expect tab.is_disabled("Undo") and tab.stored(:local, "notebook") is none
}

test "resizing the window calls off a drag" {
  me = Player(find: lagoon_7)
  me.hold(me.shell(1), me.shell(1) + point(100.0, 0.0))
  next_frame()
  expect me.sees_shell_at(me.shell(1) + point(100.0, 0.0))
  me.tab.resize(1200, 760)
  next_frame()
  me.tab.pointer_up()
  expect me.tab.is_disabled("Undo") and me.tab.stored(:local, "notebook") is none

  // The mouse is free again, and a second press on a pair releases it.
  forearms = css(".pair", showing: "Forearm")
  for is_pressed in ["true", "false"] {
    me.tab.click(forearms)
    expect me.tab.attribute(forearms, "aria-pressed") == is_pressed
  }
}
