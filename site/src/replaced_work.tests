// The player's own work on a fossil, when a friend's animal comes to take its place.
import json
import random
import test_tabs { BrowserTab, css }
import ./player { Player }
import ./sharing { fly_and_copy, limping, squashed_link }
import ./rules/bench { Bench }
import ./rules/fossil { Fossil }
import ./rules/notebook { Dig, Notebook }
import ./rules/strain { Strain }
import ./tabs {
  figures, friends_link, joins, lagoon_7, make_my_work, messages, open_link, plain_link, report,
  store,
}

with test_tabs

test "watching an animal loses none of your own work on its fossil, and nor does a broken link" {
  set_time_limit(120s)
  tab = make_my_work()
  (own, saved) = (figures(tab), tab.stored(:local, "notebook"))
  tab.visit(squashed_link())
  tab.hide()
  tab.show()
  expect report(tab) == limping and messages(tab).is_empty()
  for key in ["escape", "n", "+", "ctrl+z"] { tab.press(key) }
  tab.click("Let it fly")
  expect report(tab) == limping

  for link in ["{plain_link}", "{squashed_link()}0"] {
    tab.visit(link)
    expect figures(tab) == own and tab.stored(:local, "notebook") == saved
  }
}

test "a move that replaces your own work is warned of, and Undo brings that work back" {
  set_time_limit(120s)
  tab = make_my_work()
  own = figures(tab)
  tab.visit(squashed_link())
  tab.click("Back to the bench")
  as_sent = figures(tab)
  expect messages(tab).size == 1 and messages(tab)[0].starts_with("A move here replaces")

  for key in each(["n", "1"].list(), ["shift+r"].list()) { tab.press(key) }
  expect messages(tab).is_empty() and figures(tab) != as_sent
  tab.press("ctrl+z")
  expect figures(tab) == as_sent
  tab.press("ctrl+z")
  expect tab.is_disabled("Undo")
  tab.reload()
  expect joins(tab) == "0 of 2" and figures(tab) == own
}

test "your own animal's link puts nothing at stake" {
  set_time_limit(120s)
  me = Player.with_joined(Strain.along(0.785, 1.4))
  me.tab.visit(fly_and_copy(me))
  me.tab.click("Back to the bench")
  expect messages(me.tab).is_empty()
  for key in ["n", "1", "ctrl+z"] { me.tab.press(key) }
  expect me.tab.is_disabled("Undo")
}

test "another tab's moves leave a friend's animal alone, until it's moved and the tabs share a bench" {
  set_time_limit(120s)
  watching = open_link(squashed_link())
  working = make_my_work()
  own = figures(working)
  expect report(watching) == limping

  for key in ["escape", "n", "1"] { watching.press(key) }
  expect joins(working) == "2 of 2" and figures(working) == figures(watching)
  for _ in 0..2 { watching.press("ctrl+z") }
  expect figures(working) == own

  for key in ["n", "1"] { working.press(key) }
  expect figures(watching) == figures(working) and figures(watching) != own
}

const bring_back = "Bring back my work"

fn offers(tab: BrowserTab) -> Int { tab.count(css("button", showing: bring_back)) }

fn saved_bench(tab: BrowserTab) -> Bench { Player { tab, fossil: Fossil(lagoon_7) }.bench() }

fn move_friends_animal(keys: [Str]) -> BrowserTab {
  tab = open_link(friends_link)
  tab.click("Back to the bench")
  for key in keys { tab.press(key) }
  tab
}

test "replaced work can be brought back in either tab after both have moved, and that's a move" {
  set_time_limit(120s)
  first = make_my_work()
  (own, own_figures) = (saved_bench(first), figures(first))
  second = move_friends_animal(["n", "1"])
  for key in ["n", "e"] { first.press(key) }

  for tab in [first, second] {
    before = saved_bench(tab)
    tab.click(css("button", showing: bring_back))
    expect saved_bench(tab) == own and figures(first) == own_figures
    expect figures(second) == own_figures
    tab.press("ctrl+z")
    expect saved_bench(tab) == before and joins(tab) == "2 of 2"
  }
}

// The joins of each bench that's on offer, and whether its button is disabled.
fn offered_joins(tab: BrowserTab) -> List<(Text, Bool)> {
  shown = tab.texts(css(".replaced button small"))
  shown.map(it => (it, tab.is_disabled(css(".replaced button", showing: it))))
}

test "bringing work back can be the first move on a friend's animal, and both benches are offered" {
  set_time_limit(120s)
  tab = make_my_work()
  tab.visit(friends_link)
  tab.click("Back to the bench")
  for key in ["n", "1"] { tab.press(key) }
  tab.visit(friends_link)
  tab.click("Back to the bench")
  tab.click(css("button", showing: bring_back))
  expect joins(tab) == "0 of 2" and figures(tab)[0] == "Slab 1 of 3 55% round"
  expect tab.address() == plain_link and tab.has_text(css(".replaced"), "The earliest is first")
  expect offered_joins(tab) == [("0 of 2 joins", true), ("2 of 2 joins", false)]

  tab.click(css("button", showing: "2 of 2 joins"))
  for is_reloaded in [false, true] {
    if is_reloaded { tab.reload() }
    expect figures(tab)[0] == "Slab 1 of 3 70% round"
    expect offered_joins(tab) == [("0 of 2 joins", false), ("2 of 2 joins", true)]
  }
}

test "replaced work outlasts a reload, another fossil, and more moves than Undo keeps" {
  set_time_limit(600s)
  tab = make_my_work()
  own = saved_bench(tab)
  tab.visit(friends_link)
  tab.click("Back to the bench")
  expect messages(tab).size == 1 and messages(tab)[0].contains(bring_back) and offers(tab) == 0

  tab.press("t")
  tab.reload()
  tab.visit("/?quarry=lagoon&find=8")
  expect offers(tab) == 0
  tab.visit(plain_link)
  expect offers(tab) == 1

  tab.press("n")
  for _ in 0..1001 { tab.press("e") }
  tab.click(css("button", showing: bring_back))
  expect saved_bench(tab) == own and joins(tab) == "0 of 2"
}

test "with no work of your own, there's no warning and nothing to bring back" {
  set_time_limit(120s)
  tab = move_friends_animal([])
  expect messages(tab).is_empty()
  tab.press("t")
  tab.reload()
  for link in ["/?quarry=lagoon&find=8", plain_link] { tab.visit(link) }
  expect joins(tab) == "2 of 2" and messages(tab).is_empty() and offers(tab) == 0
}

test "your work outlasts a move on the same link in each of two tabs" {
  set_time_limit(120s)
  own = saved_bench(make_my_work())
  tabs = [open_link(friends_link), open_link(friends_link)]
  for tab in tabs {
    tab.click("Back to the bench")
    for key in ["n", "e"] { tab.press(key) }
  }

  tabs[1].click(css("button", showing: "0 of 2 joins"))
  expect saved_bench(tabs[1]) == own and joins(tabs[0]) == "0 of 2"
}

fn is_kept(tab: BrowserTab, work: Bench) -> Bool {
  (tab.stored(:local, "notebook") else "").contains(json.encode(work))
}

// The benches that the page's offers bring back, in order.
fn offered(tab: BrowserTab) -> List<Bench> {
  List.filled_by(offers(tab), i => {
    for key in ["escape", "n", "left"] { tab.press(key) }
    tab.click(css(".replaced li:nth-child({i + 1}) button"))
    saved_bench(tab)
  })
}

type Deed = take_animal | move | start_over | undo | redo | reload | look_away | bring_back

test "whatever two tabs do, each bench that a friend's animal replaced is kept and offered" {
  set_time_limit(300s)
  var rng = random.new(each(1, 2)), replaced = List<Bench>()
  tabs = [make_my_work(), open_link(plain_link)]
  for deed in [Deed.take_animal] + List.filled_by(20, _ => Deed.all[rng.below(Deed.all.size)]) {
    tab = tabs[rng.below(2)]
    match deed {
      :take_animal => {
        // This makes sure that the player's bench isn't just the friend's.
        for key in ["escape", "n", "4"] { tab.press(key) }
        if not replaced.has(saved_bench(tab)) { replaced.push(saved_bench(tab)) }
        tab.visit(if rng.below(2) == 0 { friends_link } else { squashed_link() })
        for key in ["escape", "n", "e"] { tab.press(key) }
      }
      :move => for key in ["n", "2"] { tab.press(key) }
      :start_over => tab.press("shift+r")
      :undo => for _ in 0..2 { tab.press("ctrl+z") }
      :redo => tab.press("ctrl+shift+z")
      :reload => tab.reload()
      :look_away => {
        tab.visit("/?quarry=lagoon&find=8")
        for key in ["n", "e"] { tab.press(key) }
        tab.visit(plain_link)
      }
      :bring_back => expect offered(tab) == replaced
    }

    expect replaced.all(it => is_kept(tab, it)) and tabs.all(it => offers(it) == replaced.size)
  }

  expect offered(tabs[0]) == replaced
}

// Ways in which the work may not be in the notebook that the friend's tab has read.
type Mishap = saved_unheard | forgotten_before_link | forgotten_after_link

test "work that the friend's tab didn't see saved is kept too" {
  set_time_limit(180s)
  mishap = each(Mishap.all)
  working = make_my_work()
  var own = saved_bench(working)
  if mishap == :forgotten_before_link { working.store(:local, "notebook", "\{}") }
  watching = move_friends_animal([])
  if mishap != :forgotten_before_link { working.close() }
  if mishap == :forgotten_after_link { watching.store(:local, "notebook", "\{}") }
  if mishap == :saved_unheard {
    own.turn(0, 100)
    newer = Notebook { digs: [Dig { find: lagoon_7, bench: own, was_moved: true }] }
    store(watching, newer, is_heard: false)
  }

  for key in ["n", "1"] { watching.press(key) }
  expect joins(watching) == "2 of 2" and is_kept(watching, own) and offered(watching) == [own]
}
