import test_tabs { css }
import ./player { Player }
import ./rules/strain { Strain }
import ./tabs { next_frame }

with test_tabs

// How far down the sketch the animal's front edge is, in one column of pixels.
fn top_at(me: Player, x: F64) -> Int {
  List.filled_by(26, i => 5 * i).first_where(y => me.tab.color_at(css("#sketch"), x, F64(y)).a > 0)
    else panic("the column is empty")
}

test "the sketch follows the shape on the bench" {
  set_time_limit(120s)
  me = Player.with_joined(Strain {})
  expect top_at(me, 82.0) == top_at(me, 221.0)

  // Stretching every slab down to the right drops the right wing and lifts the left.
  for _ in 0..3 {
    me.tab.press("n")
    for _ in 0..10 { me.tab.press("4") }
  }

  next_frame()
  expect top_at(me, 82.0) + 15 < top_at(me, 221.0)
}
