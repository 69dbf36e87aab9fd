import test_tabs { css }
import ./player { Player }
import ./tabs { gauge, joins, open_link, press_each, report }

with test_tabs

test "README.md's example runs as it's shown" {
  set_time_limit(120s)
  tab = open_link("/?quarry=lagoon&find=1441")
  tab.press("n")
  expect gauge(tab) == "Slab 1 of 3 59% round"
  press_each(tab, [("3", 12), ("4", 5)])
  expect gauge(tab) == "Slab 1 of 3 98% round"
  press_each(tab, [("n", 1), ("1", 13)])
  expect gauge(tab) == "Slab 2 of 3 99% round"
  press_each(tab, [("q", 3), ("down", 4), ("right", 4)])
  expect joins(tab) == "1 of 2"
  press_each(tab, [("n", 1), ("1", 13), ("2", 3)])
  expect gauge(tab) == "Slab 3 of 3 99% round"
  press_each(tab, [("e", 1), ("left", 3), ("down", 3)])
  expect tab.texts(css(".advice")) == ["Restored! After 150 million years, it's ready to fly."]
  tab.click("Let it fly")
  expect report(tab)[..3] == ["Accepted", "Zephyrodraco verus", "0.98 m"]
}

test "sound can be turned off, and stays off" {
  me = Player()
  expect me.tab.attribute("Sound", "aria-pressed") == "true"
  me.tab.click("Sound")
  me.tab.reload()
  expect me.tab.attribute("Sound", "aria-pressed") == "false"
}

test "random clicks and keys never break the page" {
  set_time_limit(180s)
  Player().tab.run_random_steps(40)
}
