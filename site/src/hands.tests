import test_tabs
import ./player { Player, canvas }
import ./rules/heading
import ./rules/plane { distance }
import ./tabs { next_frame }

with test_tabs

test "a dragged slab is drawn under the pointer, and is still there after a reload" {
  me = Player()
  (before, from, scale) = (me.bench(), me.shell(1), me.camera().scale)
  me.hold(from, from + point(60.0, 40.0))
  next_frame()
  expect me.sees_shell_at(from + point(60.0, 40.0)) and not me.sees_shell_at(from)
  me.tab.pointer_up()
  expect distance(me.bench().pose(1).at, before.pose(1).at + point(60.0, 40.0) / scale) < 2.0
  me.tab.reload()
  next_frame()
  expect me.sees_shell_at(me.shell(1)) and me.bench().pose(0) == before.pose(0)
}

test "one pull on the ring can make a shell round, and the knob turns its slab" {
  set_time_limit(120s)
  me = Player()
  me.unsquash(0)
  expect me.bench().pose(0).strain.roundness() > 0.98
  me.turn_to(0, 450)
  expect heading.between(me.bench().pose(0).heading, 450) < 10
}

test "a touch that's interrupted, or joined by a second finger, moves nothing" {
  me = Player()
  (before, from) = (me.bench(), me.shell(0))
  me.tab.finger_down(canvas(), from.x, from.y)
  me.tab.finger_move(canvas(), from.x + 50.0, from.y)
  me.tab.cancel_touch()
  next_frame()
  expect me.sees_shell_at(from)

  me.tab.finger_down(canvas(), from.x, from.y)
  me.tab.finger_move(canvas(), from.x + 50.0, from.y)
  me.tab.finger_down(canvas(), 20.0, 20.0, finger: 2)
  me.tab.finger_move(canvas(), from.x + 90.0, from.y)
  me.tab.finger_up()
  me.tab.finger_up(finger: 2)
  expect me.bench() == before
}

test "dragging the mat pans the view, and Show all brings it back" {
  me = Player()
  me.hold(point(5.0, 5.0), point(65.0, 45.0))
  me.tab.pointer_up()
  next_frame()
  expect me.sees_shell_at(me.shell(0) + point(60.0, 40.0)) and not me.sees_shell_at(me.shell(0))
  me.show_all()
  expect me.sees_shell_at(me.shell(0))
}
