import test_tabs { css }
import ./player { Player, canvas }
import ./tabs { lagoon, next_frame }
import ./rules/drag { Grip }
import ./rules/heading
import ./rules/plane { distance }

with test_tabs

test "a dragged slab is drawn under the pointer, and is still there after a reload" {
  me = Player()
  (before, from, scale) = (me.bench(), me.shell(1), me.camera().scale)
  me.hold(from, from + point(60.0, 40.0))
  next_frame()
  expect me.sees_shell_at(from + point(60.0, 40.0)) and not me.sees_shell_at(from)
  me.tab.pointer_up()
  expect distance(me.bench().pose(1).at, before.pose(1).at + point(60.0, 40.0) / scale) < 2.0
  me.tab.reload()
  next_frame()
  expect me.sees_shell_at(me.shell(1)) and me.bench().pose(0) == before.pose(0)
}

test "one pull on the ring can make a shell round, and the knob turns its slab" {
  set_time_limit(120s)
  me = Player()
  me.unsquash(0)
  expect me.bench().pose(0).strain.roundness() > 0.98
  me.turn_to(0, 450)
  expect heading.between(me.bench().pose(0).heading, 450) < 10
}

test "slabs join when their edges are brought together, but only if they're lined up" {
  set_time_limit(120s)
  me = Player()
  seam = me.fossil.seams[0]
  me.turn_to(seam.second, heading.turned(me.bench().pose(seam.first).heading, 900))
  me.bring(seam.second, seam)
  expect not me.bench().are_joined(seam.first, seam.second)
  me.assemble()
  expect me.bench().group_of(0) == [0, 1, 2]
}

test "a touch that's interrupted, or joined by a second finger, moves nothing" {
  me = Player()
  (before, from) = (me.bench(), me.shell(0))
  me.tab.finger_down(canvas(), from.x, from.y)
  me.tab.finger_move(canvas(), from.x + 50.0, from.y)
  me.tab.cancel_touch()
  next_frame()
  expect me.sees_shell_at(from)

  me.tab.finger_down(canvas(), from.x, from.y)
  me.tab.finger_move(canvas(), from.x + 50.0, from.y)
  me.tab.finger_down(canvas(), 20.0, 20.0, finger: 2)
  me.tab.finger_move(canvas(), from.x + 90.0, from.y)
  me.tab.finger_up()
  me.tab.finger_up(finger: 2)
  expect me.bench() == before
}

test "dragging the mat pans the view, and Show all brings it back" {
  me = Player()
  me.hold(point(5.0, 5.0), point(65.0, 45.0))
  me.tab.pointer_up()
  next_frame()
  expect me.sees_shell_at(me.shell(0) + point(60.0, 40.0)) and not me.sees_shell_at(me.shell(0))
  me.show_all()
  expect me.sees_shell_at(me.shell(0))
}

// Its second slab arrives within reach of a neighbor, and lined up with it.
const fits_on_arrival = lagoon(499)

fn is_told_to_let_go(me: Player) -> Bool { me.tab.has_text(css(".advice"), "Let go to join") }

test "a slab that already fits joins when it's pressed and let go, as the advice says" {
  me = Player(find: fits_on_arrival)
  me.hold(me.shell(1), me.shell(1))
  expect is_told_to_let_go(me)
  me.tab.pointer_up()
  expect me.bench().group_of(1).size == 2
}

type Path = still | out_and_back | out

test "letting go joins a slab just when the advice said so, by any grip and any path" {
  set_time_limit(180s)
  (grip, path) = (each(Grip.all), each(Path.all))
  me = Player(find: fits_on_arrival)
  for _ in 0..2 { me.tab.press("n") }
  (before, handles) = (me.bench(), me.handles(1))
  from = match grip {
    :slide => handles.center
    :turn => handles.knob
    :stretch => handles.center + point(handles.radius, 0.0)
  }

  me.hold(from, if path == :still { from } else { from + point(90.0, 0.0) })
  if path == :out_and_back { me.tab.point_at(canvas(), from.x, from.y) }
  was_told = is_told_to_let_go(me)
  me.tab.pointer_up()
  expect was_told or path == :out
  expect (me.bench().group_of(1).size > 1) == was_told
  me.tab.click("Undo")
  expect me.bench() == before
}
