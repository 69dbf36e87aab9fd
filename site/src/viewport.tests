import test_tabs
import ./player { Player, canvas }
import ./rules/fossil { Find }
import ./tabs { settle }

with test_tabs

fn middle(me: Player) -> Point {
  box = me.tab.bounding_box(canvas())
  point(box.width, box.height) / 2.0
}

// Drags the mat by its top right corner, until this slab's shell is at that pixel.
fn pan(me: Player, slab: Int, pixel: Point) {
  corner = point(2.0 * middle(me).x - 5.0, 5.0)
  me.hold(corner, corner + pixel - me.shell(slab))
  me.tab.pointer_up()
}

test "zoomed all the way in, each slab that's picked by key comes into view, and none moves" {
  set_time_limit(180s)
  me = Player(find: Find { quarry: :fold, number: 12 })
  me.tab.press("n")
  for _ in 0..10 { me.tab.press("+") }
  settle()
  expect me.tab.is_disabled("Zoom in")

  // The first shell is in the middle since the zoom that would have lost it. A later one may be
  // in view already, beside the one before.
  var centered = me.bench().pose(0).at
  for slab in 0..9 {
    offset = (me.bench().pose(slab).at - centered) * most_scale
    is_in_view = offset.x.abs() < middle(me).x and offset.y.abs() < middle(me).y
    if not is_in_view { centered = me.bench().pose(slab).at }
    pixel = if is_in_view { middle(me) + offset } else { middle(me) }
    expect me.sees_shell_at(pixel, zoom: most_scale / me.camera().scale)
    me.tab.press("n")
    settle()
  }

  expect me.tab.is_disabled("Zoom in") and me.tab.is_disabled("Undo")
  expect me.tab.stored(:local, "notebook") is none
}

type Act = pick_by_key | pick_by_button | zoom_by_key | zoom_by_button

test "keys and buttons slide the view just when the picked shell would be out of it" {
  set_time_limit(180s)
  (act, is_lost) = (each(Act.all), each(false, true))
  me = Player()
  if act is :zoom_by_key | :zoom_by_button { me.tab.press("n") }
  offset = if is_lost { point(-600.0, 250.0) } else { point(-150.0, 100.0) }
  pan(me, 0, middle(me) + offset)
  match act {
    :pick_by_key => me.tab.press("n")
    :pick_by_button => me.tab.click("Next slab")
    :zoom_by_key => me.tab.press("+")
    :zoom_by_button => me.tab.click("Zoom in")
  }

  settle()
  zoom = if act is :zoom_by_key | :zoom_by_button { F64(2.0).sqrt() } else { 1.0 }
  expect me.sees_shell_at(if is_lost { middle(me) } else { middle(me) + offset * zoom }, zoom: zoom)
  expect me.tab.is_disabled("Undo")
}

test "a shell that's behind a button counts as out of view" {
  me = Player()
  (bench, button) = (me.tab.bounding_box(canvas()), me.tab.bounding_box("Redo"))
  pan(me, 0, point(button.x - bench.x, button.y - bench.y) + 16.0)
  me.tab.press("n")
  settle()
  expect me.sees_shell_at(middle(me))
}

test "the wheel and zooming out leave the picked shell out of view" {
  set_time_limit(120s)
  me = Player()
  me.tab.press("n")
  pan(me, 0, point(-400.0, 600.0))
  me.tab.scroll_by(canvas(), 0.0, -100.0)
  me.tab.press("-")
  settle()
  expect me.color_at(middle(me)).r < 100

  me.tab.press("+")
  settle()
  expect me.color_at(middle(me)).r >= 100
}
