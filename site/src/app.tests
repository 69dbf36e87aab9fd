import test_tabs { css, open_tab }
import ./player { Player, next_frame }
import ./rules/fossil { Find }

with test_tabs

fn specimen(tab: test_tabs.BrowserTab) -> List<Text> { tab.texts(css("hgroup p")) }

test "a link opens its fossil, with a shell drawn on every slab" {
  me = Player(find: Find { quarry: :cliffs, number: 7 })
  expect specimen(me.tab) == ["Shale Cliffs, find no. 7"]
  for slab in 0..5 { expect me.sees_shell_at(me.shell(slab)) }
}

test "a first visit, or a broken link, opens the first fossil" {
  for address in ["/", "/?quarry=moon&find=3", "/?quarry=fold&find=0"] {
    tab = open_tab(address)
    expect tab.address() == "/?quarry=lagoon&find=1"
    expect specimen(tab) == ["Limestone Lagoon, find no. 1"]
    tab.close()
  }
}

test "a new fossil is there on the next visit, and Back returns to the old one" {
  me = Player()
  me.tab.click("New fossil")
  me.tab.click("Mountain Fold")
  expect specimen(me.tab)[0].starts_with("Mountain Fold")
  expect specimen(open_tab("/")) == specimen(me.tab)
  me.tab.back()
  next_frame()
  expect specimen(me.tab) == ["Limestone Lagoon, find no. 1"] and me.sees_shell_at(me.shell(0))
}

test "sound can be turned off, and stays off" {
  me = Player()
  expect me.tab.attribute("Sound", "aria-pressed") == "true"
  me.tab.click("Sound")
  me.tab.reload()
  expect me.tab.attribute("Sound", "aria-pressed") == "false"
}
