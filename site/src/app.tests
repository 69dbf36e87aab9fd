import test_tabs
import ./player { Player }

with test_tabs

test "sound can be turned off, and stays off" {
  me = Player()
  expect me.tab.attribute("Sound", "aria-pressed") == "true"
  me.tab.click("Sound")
  me.tab.reload()
  expect me.tab.attribute("Sound", "aria-pressed") == "false"
}

test "random clicks and keys never break the page" {
  set_time_limit(180s)
  Player().tab.run_random_steps(40)
}
