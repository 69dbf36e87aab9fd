import test_tabs { css, wait }
import ./player { Player }
import ./tabs {
  cliffs, dig_in, large_window, new_tab, next_frame, open_link, progress, specimen, tallies,
}
import ./rules/fossil { Find }

with test_tabs

test "a link opens its fossil, with a shell drawn on every slab" {
  me = Player(find: cliffs(7))
  expect specimen(me.tab) == "Shale Cliffs, find no. 7"
  for slab in 0..5 { expect me.sees_shell_at(me.shell(slab)) }
}

// The figures in this test and the next came from the first release. See rules/fingerprint.tests.
test "a link that was shared long ago opens the same bones, squeezed the same way" {
  expect Player(find: Find { quarry: :fold, number: 35_457 }).tab.texts(css(".pair")) == [
    "59 mm Upper arm 61% 96 mm",
    "138 mm Forearm 94% 130 mm",
    "53 mm Hand 74% 72 mm",
    "284 mm Wing finger 78% 364 mm",
  ]
}

const first_release_notebook: [u8] = embed "first_release_notebook.json"

test "a bench that was saved long ago opens as it was left" {
  tab = new_tab(size: large_window)
  tab.store(:local, "notebook", first_release_notebook.utf8_lossy())
  tab.visit("/")
  expect specimen(tab) == "Limestone Lagoon, find no. 4242"
  expect progress(tab) == ["2 of 3", "2 of 2", "1 of 4"]
  tab.click("Let it fly")
  expect tab.texts(css(".report h2")) == ["Aerodactylus longicollis"]
  expect tab.texts(css(".report dd")) == ["1.04 m", "89%", "623 mm", "640 mm"]
}

// The release before Bone Bed wrote this save, and showed these figures.
const fold_notebook: [u8] = embed "fold_notebook.json"

test "Mountain Fold's links, benches and tallies open as they did before Bone Bed" {
  set_time_limit(120s)
  tab = Player(find: Find { quarry: :fold, number: 12 }).tab
  pairs = tab.texts(css(".pair"))
  expect pairs[0] == "108 mm Upper arm 95% 103 mm" and pairs[3] == "397 mm Wing finger 98% 390 mm"

  tab.store(:local, "notebook", fold_notebook.utf8_lossy())
  tab.reload()
  expect tab.texts(css(".pair")) == [
    "77 mm Upper arm 98% 76 mm",
    "109 mm Forearm 98% 108 mm",
    "53 mm Hand 96% 51 mm",
    "343 mm Wing finger 97% 333 mm",
  ]

  tab.click("Let it fly")
  expect tab.texts(css(".report dd")) == ["0.98 m", "95%", "620 mm", "605 mm"]
  expect tallies(tab) == ["fold: 1 restored, at best 98% round"]
}

test "a first visit, or a broken link, opens the first fossil" {
  set_time_limit(120s)
  for address in ["/", "/?quarry=moon&find=3", "/?quarry=fold&find=0"] {
    tab = open_link(address)
    expect tab.address() == "/?quarry=lagoon&find=1"
    expect specimen(tab) == "Limestone Lagoon, find no. 1"
    tab.close()
  }
}

test "a new fossil is there on the next visit, and Back returns to the old one" {
  set_time_limit(120s)
  me = Player()
  dig_in(me.tab, :fold)
  expect specimen(me.tab).starts_with("Mountain Fold")
  expect specimen(open_link("/")) == specimen(me.tab)
  me.tab.back()
  next_frame()
  expect specimen(me.tab) == "Limestone Lagoon, find no. 1" and me.sees_shell_at(me.shell(0))
}

test "sound can be turned off, and stays off" {
  me = Player()
  expect me.tab.attribute("Sound", "aria-pressed") == "true"
  me.tab.click("Sound")
  me.tab.reload()
  expect me.tab.attribute("Sound", "aria-pressed") == "false"
}

test "two tabs on one fossil don't lose each other's moves" {
  set_time_limit(120s)
  (first, second) = (Player(), Player())
  before = first.bench()
  for key in ["n", "e"] { first.tab.press(key) }
  for key in ["n", "n", "e"] { second.tab.press(key) }
  for slab in 0..2 {
    expect first.bench().pose(slab).heading != before.pose(slab).heading
  }

  expect first.tab.is_disabled("Undo")
}

test "damaged saved text gives a fresh fossil" {
  me = Player()
  me.tab.store(
    :local,
    "notebook",
    `{"digs":[{"find":{"quarry":"lagoon","number":1},"bench":{"pieces":[]}}]}`,
  )
  me.tab.reload()
  expect progress(me.tab)[..2] == ["0 of 3", "0 of 2"]
}

test "on a phone, the bench and the stretch buttons are on the screen together" {
  me = Player()
  me.tab.resize(360, 700)
  next_frame()
  button = me.tab.bounding_box("Turn right")
  expect button.y + button.height < 700.0 and button.x + button.width < 360.0
  expect not me.tab.overflows_horizontally(css("html")) and me.sees_shell_at(me.shell(0))
}

test "random clicks and keys never break the page" {
  set_time_limit(180s)
  Player().tab.run_random_steps(40)
}

fn says_link_was_broken(tab: test_tabs.BrowserTab) -> Bool {
  tab.has_text(css("body"), "That link was broken")
}

test "a link that names no fossil opens the latest, and says so unless it didn't try to" {
  set_time_limit(180s)
  tab = Player(find: cliffs(8)).tab
  for query in ["quarry=fold&find=100000", "quarry=fol&find=12", "quarry=fold", "find=3", "find="] {
    tab.visit("/?{query}")
    expect specimen(tab) == "Shale Cliffs, find no. 8" and says_link_was_broken(tab)
  }

  for address in ["/?from=mail", "/"] {
    tab.visit(address)
    expect specimen(tab) == "Shale Cliffs, find no. 8" and not says_link_was_broken(tab)
  }

  tab.visit("/?quarry=fold&find=12&from=mail")
  expect specimen(tab) == "Mountain Fold, find no. 12" and not says_link_was_broken(tab)
}

test "the word of a broken link waits to be seen, and goes with its fossil" {
  set_time_limit(120s)
  tab = open_link("/?quarry=fol&find=12")
  tab.hide()
  wait(1m)
  tab.show()
  expect says_link_was_broken(tab)

  dig_in(tab, :lagoon)
  expect not says_link_was_broken(tab)
  tab.back()
  expect specimen(tab) == "Limestone Lagoon, find no. 1" and not says_link_was_broken(tab)
}
