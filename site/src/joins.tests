// Joining slabs on the page, by the mouse and by keys.
import test_tabs { css }
import ./player { Player, canvas }
import ./rules/drag { Grip }
import ./rules/heading
import ./rules/plane { point }
import ./tabs { gauge, joins, lagoon, press_each }

with test_tabs

test "slabs join when their edges are brought together, but only if they're lined up" {
  set_time_limit(120s)
  me = Player()
  seam = me.fossil.seams[0]
  me.turn_to(seam.second, heading.turned(me.bench().pose(seam.first).heading, 900))
  me.bring(seam.second, seam)
  expect not me.bench().are_joined(seam.first, seam.second)
  me.assemble()
  expect me.bench().group_of(0) == [0, 1, 2]
}

// Its second slab arrives within reach of a neighbor, and lined up with it.
const fits_on_arrival = lagoon(499)

fn is_told_to_let_go(me: Player) -> Bool { me.tab.has_text(css(".advice"), "Let go to join") }

test "a slab that already fits joins when it's pressed and let go, as the advice says" {
  me = Player(find: fits_on_arrival)
  me.hold(me.shell(1), me.shell(1))
  expect is_told_to_let_go(me)
  me.tab.pointer_up()
  expect me.bench().group_of(1).size == 2
}

type Path = still | out_and_back | out

test "letting go joins a slab just when the advice said so, by any grip and any path" {
  set_time_limit(180s)
  (grip, path) = (each(Grip.all), each(Path.all))
  me = Player(find: fits_on_arrival)
  for _ in 0..2 { me.tab.press("n") }
  (before, handles) = (me.bench(), me.handles(1))
  from = match grip {
    :slide => handles.center
    :turn => handles.knob
    :stretch => handles.center + point(handles.radius, 0.0)
  }

  me.hold(from, if path == :still { from } else { from + point(90.0, 0.0) })
  if path == :out_and_back { me.tab.point_at(canvas(), from.x, from.y) }
  was_told = is_told_to_let_go(me)
  me.tab.pointer_up()
  expect was_told or path == :out
  expect (me.bench().group_of(1).size > 1) == was_told
  me.tab.click("Undo")
  expect me.bench() == before
}

// Opens Lagoon 6, picks its third slab, and then turns and slides it.
fn bring_up_slab_3(turns: Int, lefts: Int, ups: Int) -> Player {
  me = Player(find: lagoon(6))
  press_each(me.tab, [("n", 3), ("e", turns), ("left", lefts), ("up", ups)])
  me
}

test "squashed slabs join if their edges or their headings are in line, and stay squashed" {
  set_time_limit(180s)
  (turns, lefts, ups) = each((4, 7, 45), (0, 13, 50))
  me = bring_up_slab_3(turns, lefts, ups)
  expect joins(me.tab) == "1 of 2"
  for slab, roundness in [57, 58, 56] {
    me.tab.press("n")
    expect gauge(me.tab) == "Slab {slab + 1} of 3 {roundness}% round"
  }
}

test "squashed slabs with neither their edges nor their headings in line have to be turned" {
  set_time_limit(120s)
  me = bring_up_slab_3(8, 4, 38)
  expect joins(me.tab) == "0 of 2" and me.tab.has_text(css(".advice"), "Turn the slab to line")
}
