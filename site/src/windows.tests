// The page in windows of every shape, down to 320 by 300.
import test_tabs { BrowserTab, css, open_blank_tab, wait }
import ./player { Player, friends_link, next_frame }
import ./rules/fossil { Find, Fossil }
import ./rules/restoration { Restoration }

with test_tabs

const lagoon_7 = Find { quarry: :lagoon, number: 7 }

fn touch_screen(size: (Int, Int)) -> BrowserTab {
  tab = open_blank_tab()
  tab.add_touch_screen()
  tab.resize(size.0, size.1)
  tab.set_frame_rate(4)
  tab
}

test "in a small window, the animal flies, its slabs are all in view, and Start over can be tapped" {
  set_time_limit(180s)
  tab = touch_screen(each((568, 320), (400, 390), (340, 300), (320, 300)))
  tab.set_reduced_motion(true)
  tab.visit(friends_link)
  wait(600ms)
  sky = tab.bounding_box(css("#sky"))
  shoulders = tab.color_at(css("#sky"), 0.5 * sky.width, 0.46 * sky.height)
  expect sky.width > 180.0 and shoulders.a == 255 and shoulders.r + shoulders.g + shoulders.b < 240

  tab.tap("Back to the bench")
  next_frame()
  me = Player { tab, fossil: Fossil(lagoon_7) }
  sent = Restoration.from_code(friends_link.cut_last('=').1 else "", lagoon_7)
  expect me.sees_all_of((sent else panic("the link is broken")).bench(me.fossil))
  tab.tap("Start over")
  expect tab.texts(css(".checklist .number"))[1] == "0 of 2"
}
