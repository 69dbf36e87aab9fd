// Which fossil an address opens, and what the page says of a broken one.
import test_tabs { BrowserTab, css, wait }
import ./player { Player }
import ./rules/fossil { Find }
import ./tabs {
  cliffs, dig_in, friends_link, is_flying, joins, link_to, messages, next_frame, open_link,
  plain_link, report, specimen, warnings,
}

with test_tabs

test "a link opens its fossil, with a shell drawn on every slab" {
  me = Player(find: cliffs(7))
  expect specimen(me.tab) == "Shale Cliffs, find no. 7"
  for slab in 0..5 { expect me.sees_shell_at(me.shell(slab)) }
}

// The figures in this test came from the first release. See checks/fingerprint.tests.
test "a link that was shared long ago opens the same bones, squeezed the same way" {
  expect Player(find: Find { quarry: :fold, number: 35_457 }).tab.texts(css(".pair")) == [
    "59 mm Upper arm 61% 96 mm",
    "138 mm Forearm 94% 130 mm",
    "53 mm Hand 74% 72 mm",
    "284 mm Wing finger 78% 364 mm",
  ]
}

test "a first visit, or a broken link, opens the first fossil" {
  set_time_limit(120s)
  for address in ["/", "/?quarry=moon&find=3", "/?quarry=fold&find=0"] {
    tab = open_link(address)
    expect tab.address() == "/?quarry=lagoon&find=1"
    expect specimen(tab) == "Limestone Lagoon, find no. 1"
    tab.close()
  }
}

test "a new fossil is there on the next visit, and Back returns to the old one" {
  set_time_limit(120s)
  me = Player()
  dig_in(me.tab, :fold)
  expect specimen(me.tab).starts_with("Mountain Fold")
  expect specimen(open_link("/")) == specimen(me.tab)
  me.tab.back()
  next_frame()
  expect specimen(me.tab) == "Limestone Lagoon, find no. 1" and me.sees_shell_at(me.shell(0))
}

fn says_link_was_broken(tab: BrowserTab) -> Bool {
  tab.has_text(css("body"), "That link was broken")
}

test "a link that names no fossil opens the latest, and says so unless it didn't try to" {
  set_time_limit(180s)
  tab = Player(find: cliffs(8)).tab
  for query in ["quarry=fold&find=100000", "quarry=fol&find=12", "quarry=fold", "find=3", "find="] {
    tab.visit("/?{query}")
    expect specimen(tab) == "Shale Cliffs, find no. 8" and says_link_was_broken(tab)
  }

  for address in ["/?from=mail", "/"] {
    tab.visit(address)
    expect specimen(tab) == "Shale Cliffs, find no. 8" and not says_link_was_broken(tab)
  }

  tab.visit("/?quarry=fold&find=12&from=mail")
  expect specimen(tab) == "Mountain Fold, find no. 12" and not says_link_was_broken(tab)
}

test "the word of a broken link waits to be seen, and goes with its fossil" {
  set_time_limit(120s)
  tab = open_link("/?quarry=fol&find=12")
  tab.hide()
  wait(1m)
  tab.show()
  expect says_link_was_broken(tab)

  dig_in(tab, :lagoon)
  expect not says_link_was_broken(tab)
  tab.back()
  expect specimen(tab) == "Limestone Lagoon, find no. 1" and not says_link_was_broken(tab)
}

test "an animal's link opens with its code in capitals, and its parts in any order" {
  code = friends_link.cut_last('=').1 else panic("it has no code")
  tab = open_link("/?animal={code.upper_ascii()}&find=7&quarry=lagoon")
  expect is_flying(tab) and messages(tab).is_empty()
  expect report(tab)[1] == "Lithovenator claudicans" and report(tab)[4..6] == ["655 mm", "750 mm"]
}

test "an animal's link that has lost its find is broken, but a plain link that ends in & isn't" {
  set_time_limit(120s)
  tab = open_link(link_to(cliffs(8)))
  tab.visit(friends_link.replace("&find=7", ""))
  expect specimen(tab) == "Shale Cliffs, find no. 8" and not is_flying(tab)
  expect warnings(tab) == ["That link was broken, so this may not be the fossil that it meant."]

  tab.visit("{plain_link}&")
  expect specimen(tab) == "Limestone Lagoon, find no. 7" and joins(tab) == "0 of 2"
  expect messages(tab).is_empty()
}
