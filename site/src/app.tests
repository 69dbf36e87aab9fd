import test_tabs { css, open_tab, wait }
import ./rules/camera { Camera }
import ./rules/fossil { Find, Fossil }
import ./rules/plane { point }
import ./rules/unpacking

with test_tabs

test "the page opens with a shell drawn on every slab" {
  tab = open_tab("/")
  wait(100ms)
  fossil = Fossil(Find { quarry: :cliffs, number: 7 })
  bench = unpacking.unpack(fossil, 1.5)
  box = tab.bounding_box(css("#bench"))
  lens = Camera.showing(bench.bounds(fossil), point(box.width, box.height))
  for piece in bench.pieces {
    at = lens.to_screen(piece.pose.at)
    color = tab.color_at(css("#bench"), at.x, at.y)
    expect color.a == 255 and color.r > 2 * color.b
  }
}
