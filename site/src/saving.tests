// What the browser keeps: across reloads, between tabs, when it's damaged, and from older releases.
import json
import test_tabs { BrowserTab, css }
import ./player { Player }
import ./rules/bench { Bench }
import ./rules/fossil { Fossil, Number }
import ./rules/helpers
import ./rules/notebook { Success }
import ./rules/pose { Pose }
import ./rules/quarry { Quarry }
import ./tabs {
  cliffs, dig_in, gauge, joins, lagoon, large_window, look_at, messages, new_tab, progress,
  specimen, store, tallies, warnings,
}

with test_tabs

const first_address = "/?quarry=lagoon&find=1"

fn twelve_others() -> List<Dig> {
  List.filled_by(12, i => Dig {
    find: lagoon(100 + i),
    bench: Bench.loose(List.filled(3, Pose {})),
  })
}

fn restored(find: Find) -> Dig { Dig { find, bench: helpers.joined(Fossil(find), []) } }

// The first fossil has been joined up, and eleven more have been worked on since.
fn open_the_oldest() -> BrowserTab {
  tab = new_tab()
  store(tab, Notebook { digs: [restored(lagoon(1))] + twelve_others()[1..] })
  tab.visit(first_address)
  tab
}

test "the oldest fossil, opened by its link, is still there when Back returns to it" {
  set_time_limit(120s)
  tab = open_the_oldest()
  expect joins(tab) == "2 of 2"
  dig_in(tab, :cliffs)
  tab.back()
  expect joins(tab) == "2 of 2"
}

type Outing = reload | new_fossil | another_link

test "the fossil that was just open is never the one that's forgotten" {
  set_time_limit(180s)
  (has_another_tab_dug, outing) = (each(false, true), each(Outing.all))
  tab = open_the_oldest()
  if has_another_tab_dug { store(tab, Notebook { digs: twelve_others() }) }

  match outing {
    :reload => tab.reload()
    :new_fossil => {
      dig_in(tab, :cliffs)
      tab.back()
    }
    :another_link => {
      tab.visit("/?quarry=cliffs&find=7")
      for key in ["n", "e"] { tab.press(key) }
      tab.visit(first_address)
    }
  }

  expect tab.address() == first_address and joins(tab) == "2 of 2"
}

test "coming back to a tab saves over nothing, and takes back no move that couldn't be saved" {
  set_time_limit(120s)
  tab = open_the_oldest()
  tab.hide()
  apart = Dig { find: lagoon(1), bench: twelve_others()[0].bench }
  store(tab, Notebook { digs: [apart] }, is_heard: false)
  tab.show()
  expect joins(tab) == "0 of 2"

  tab.set_storage_full(true)
  for key in ["n", "1"] { tab.press(key) }
  tab.hide()
  tab.show()
  expect gauge(tab) == "Slab 1 of 3 96% round"

  tab.set_storage_full(false)
  tab.store(:local, "notebook", "from a later version")
  tab.reload()
  expect tab.stored(:local, "notebook") == "from a later version"
}

fn first_slab(tab: BrowserTab) -> List<Text> {
  for key in ["escape", "n"] { tab.press(key) }
  tab.texts(css(".reading, .pair"))
}

test "a fossil that was worked on is as it was left, after a look at thirty others" {
  set_time_limit(180s)
  tab = new_tab()
  look_at(tab, lagoon(7))
  as_new = first_slab(tab)
  for _ in 0..2 { tab.press("1") }
  as_left = first_slab(tab)
  expect as_left != as_new

  for number in 101..=130 { look_at(tab, lagoon(number)) }
  look_at(tab, lagoon(7))
  expect first_slab(tab) == as_left
}

fn stored_notebook(tab: BrowserTab) -> Notebook {
  json.decode<Notebook>(tab.stored(:local, "notebook") else panic("nothing is saved"))
}

type Look = link | dug_up | broken_link | other_tab | idle_moves | saved_fossil

test "no way of looking at a fossil changes the work or the tallies that are saved" {
  set_time_limit(180s)
  look = each(Look.all)
  tab = new_tab()
  before = Notebook {
    digs: twelve_others(),
    successes: [Success { find: lagoon(100), accuracy: 97 }],
  }

  store(tab, before)
  look_at(tab, lagoon(111))

  match look {
    :link => look_at(tab, lagoon(1))
    :dug_up => {
      dig_in(tab, :cliffs)
      tab.back()
      tab.forward()
    }
    :broken_link => tab.visit("/?quarry=moon&find=3")
    :other_tab => {
      other = new_tab()
      tab.hide()
      look_at(other, lagoon(1))
      other.close()
      tab.show()
    }
    :idle_moves => {
      look_at(tab, lagoon(1))
      for key in ["n", "+", "0", "ctrl+z", "ctrl+shift+z", "escape"] { tab.press(key) }
    }
    :saved_fossil => look_at(tab, lagoon(100))
  }

  tab.reload()
  after = stored_notebook(tab)
  expect after.digs.sorted_by(it => it.find.number) == before.digs
  expect after.successes == before.successes
}

fn turn_a_slab(tab: BrowserTab) {
  for key in ["n", "e"] { tab.press(key) }
}

fn kept_numbers(tab: BrowserTab, quarry: Quarry) -> List<Int> {
  finds = stored_notebook(tab).digs.map(it => it.find).filter(it => it.quarry == quarry)
  finds.map(it => Int(it.number)).sorted()
}

test "only the first move in a thirteenth fossil forgets one, which was open longest ago" {
  set_time_limit(180s)
  tab = new_tab()
  for number in 1..=12 {
    look_at(tab, lagoon(number))
    turn_a_slab(tab)
  }

  twelve = tab.stored(:local, "notebook")
  look_at(tab, cliffs(5))
  tab.visit("/")
  expect specimen(tab) == "Shale Cliffs, find no. 5"
  for find in [lagoon(1), cliffs(5)] { look_at(tab, find) }
  expect tab.stored(:local, "notebook") == twelve

  turn_a_slab(tab)
  expect kept_numbers(tab, :lagoon) == [1, 3, 4, 5, 6, 7, 8, 9, 10, 11, 12]
  expect kept_numbers(tab, :cliffs) == [5]
}

test "if the visits are damaged, the fossil that was moved last stands in for the one open last" {
  set_time_limit(120s)
  tab = new_tab()
  for number in [2, 3] {
    look_at(tab, lagoon(number))
    turn_a_slab(tab)
  }

  look_at(tab, lagoon(2))
  tab.visit("/")
  expect specimen(tab) == "Limestone Lagoon, find no. 2"
  tab.close()

  later = new_tab()
  later.store(:local, "visits", "oops")
  later.visit("/")
  expect specimen(later) == "Limestone Lagoon, find no. 3" and messages(later).is_empty()
}

test "coming back to a fossil that another tab pushed out loses neither it nor any other" {
  set_time_limit(120s)
  tab = open_the_oldest()
  tab.hide()
  other = new_tab()
  for number in 101..=111 { look_at(other, lagoon(number)) }
  look_at(other, cliffs(5))
  turn_a_slab(other)
  expect kept_numbers(other, :lagoon) == List.filled_by(11, i => 101 + i)

  tab.show()
  expect kept_numbers(tab, :lagoon) == [1] + List.filled_by(11, i => 101 + i)
  expect kept_numbers(tab, :cliffs) == [5]
}

test "a damaged fossil loses neither another fossil nor a tally" {
  set_time_limit(180s)
  tab = new_tab()
  store(tab, Notebook { digs: [restored(lagoon(1))] })
  look_at(tab, lagoon(1))
  tab.click("Let it fly")
  look_at(tab, lagoon(7))
  for key in ["n", "1"] { tab.press(key) }
  as_left = first_slab(tab)
  look_at(tab, cliffs(8))
  turn_a_slab(tab)

  damaged =
    (tab.stored(:local, "notebook") else panic("nothing is saved")).replace("cliffs", "clifs")
  tab.store(:local, "notebook", damaged)
  look_at(tab, lagoon(7))
  expect first_slab(tab) == as_left
  expect tallies(tab) == ["lagoon: 1 restored, at best 100% round"]
  expect tab.stored(:local, "notebook") == damaged and warnings(tab) == [unread_warning]

  tab.press("1")
  moved = first_slab(tab)
  expect moved != as_left and warnings(tab).is_empty()
  tab.reload()
  expect first_slab(tab) == moved and warnings(tab).is_empty()
  expect tab.stored(:local, "notebook.unread") == damaged
  look_at(tab, lagoon(1))
  expect progress(tab) == ["3 of 3", "2 of 2", "4 of 4"]
}

const unread_warning = "Some of your saved work couldn't be read."

fn dig_text(number: Number) -> Text {
  json.fill(
    `{"find": {"quarry": "lagoon", "number": ?}, "bench": ?, "was_moved": true}`,
    number,
    Bench.loose(List.filled(3, Pose {})),
  )
}

fn success_text(number: Number) -> Text {
  json.fill(`{"find": {"quarry": "lagoon", "number": ?}, "accuracy": 97}`, number)
}

type Damage = wrong_word | wrong_number | lost_quote | cut_short

fn Damage.done_to(self, text: Str) -> Text {
  match self {
    :wrong_word => text.replace("lagoon", "lagon")
    :wrong_number => text.replace(`"number":`, `"number":-`)
    :lost_quote => text.replace(`"find"`, `"find`)
    :cut_short => text.first_bytes(text.size - 3)
  }
}

test "whichever entry is damaged, and however, the page says so and keeps every other" {
  set_time_limit(180s)
  (victim, damage) = (each(0..4), each(Damage.all))
  entries = [dig_text(100), dig_text(101), success_text(100), success_text(101)]
  text = `{"digs":[` + entries[..2].join(",") + `],"successes":[` + entries[2..].join(",") + "]\}"

  tab = new_tab()
  tab.store(:local, "notebook", text.replace(entries[victim], damage.done_to(entries[victim])))
  look_at(tab, lagoon(1))
  said = warnings(tab)
  turn_a_slab(tab)
  after = tab.stored(:local, "notebook") else panic("nothing is saved")
  for i, it in entries { expect after.contains(it) == (i != victim) }
  expect said == [unread_warning]
}

test "text that can't be read at all stays until the first move, with one warning for each load" {
  set_time_limit(120s)
  tab = new_tab()
  look_at(tab, cliffs(5))
  tab.store(:local, "notebook", "\{oops")
  tab.visit("/")
  expect tab.address() == first_address and joins(tab) == "0 of 2"
  expect warnings(tab) == [unread_warning]

  tab.click("OK")
  tab.hide()
  tab.show()
  dig_in(tab, :cliffs)
  expect warnings(tab).is_empty()
  tab.reload()
  expect warnings(tab) == [unread_warning] and tab.stored(:local, "notebook") == "\{oops"

  turn_a_slab(tab)
  expect stored_notebook(tab).digs.size == 1 and tab.stored(:local, "notebook.unread") == "\{oops"
}

fn damaged_text(notebook: Notebook) -> Text {
  json.encode(notebook).replace(`"digs":[`, `"digs":[7,`)
}

test "while the text is damaged, looks are still noted, and only a new success saves over it" {
  set_time_limit(120s)
  tab = new_tab()
  damaged = damaged_text(Notebook {
    digs: [restored(lagoon(1)), restored(lagoon(2))],
    successes: [1, 3].map(it => Success { find: lagoon(it), accuracy: 100 }),
  })

  tab.store(:local, "notebook", damaged)
  look_at(tab, lagoon(1))
  tab.visit("/")
  expect tab.address() == first_address
  tab.click("Let it fly")
  expect tab.texts(css(".stamp")) == ["Accepted"] and tab.stored(:local, "notebook") == damaged

  look_at(tab, lagoon(2))
  tab.click("Let it fly")
  expect kept_numbers(tab, :lagoon) == [1, 2] and stored_notebook(tab).successes.size == 3
  expect tab.stored(:local, "notebook.unread") == damaged
}

test "a move keeps the rest of a notebook that was damaged unseen, even if it's saved late" {
  set_time_limit(120s)
  tab = new_tab()
  look_at(tab, lagoon(1))
  damaged = damaged_text(Notebook { digs: [restored(lagoon(2))] })
  tab.store(:local, "notebook", damaged, is_heard: false)
  tab.set_storage_full(true)
  turn_a_slab(tab)
  expect tab.stored(:local, "notebook") == damaged

  tab.set_storage_full(false)
  tab.press("e")
  expect kept_numbers(tab, :lagoon) == [1, 2] and tab.stored(:local, "notebook.unread") == damaged
}

test "damaged saved text gives a fresh fossil" {
  me = Player()
  me.tab.store(
    :local,
    "notebook",
    `{"digs":[{"find":{"quarry":"lagoon","number":1},"bench":{"pieces":[]}}]}`,
  )
  me.tab.reload()
  expect progress(me.tab)[..2] == ["0 of 3", "0 of 2"]
}

test "two tabs on one fossil don't lose each other's moves" {
  set_time_limit(120s)
  (first, second) = (Player(), Player())
  before = first.bench()
  for key in ["n", "e"] { first.tab.press(key) }
  for key in ["n", "n", "e"] { second.tab.press(key) }
  for slab in 0..2 {
    expect first.bench().pose(slab).heading != before.pose(slab).heading
  }

  expect first.tab.is_disabled("Undo")
}

// The first release wrote this save, and showed these figures. See checks/fingerprint.tests.
const first_release_notebook: [u8] = embed "first_release_notebook.json"

test "a bench that was saved long ago opens as it was left" {
  tab = new_tab(size: large_window)
  tab.store(:local, "notebook", first_release_notebook.utf8_lossy())
  tab.visit("/")
  expect specimen(tab) == "Limestone Lagoon, find no. 4242"
  expect progress(tab) == ["2 of 3", "2 of 2", "1 of 4"]
  tab.click("Let it fly")
  expect tab.texts(css(".report h2")) == ["Aerodactylus longicollis"]
  expect tab.texts(css(".report dd")) == ["1.04 m", "89%", "623 mm", "640 mm"]
}

// The release before Bone Bed wrote this save, and showed these figures.
const fold_notebook: [u8] = embed "fold_notebook.json"

test "Mountain Fold's links, benches and tallies open as they did before Bone Bed" {
  set_time_limit(120s)
  tab = Player(find: Find { quarry: :fold, number: 12 }).tab
  pairs = tab.texts(css(".pair"))
  expect pairs[0] == "108 mm Upper arm 95% 103 mm" and pairs[3] == "397 mm Wing finger 98% 390 mm"

  tab.store(:local, "notebook", fold_notebook.utf8_lossy())
  tab.reload()
  expect tab.texts(css(".pair")) == [
    "77 mm Upper arm 98% 76 mm",
    "109 mm Forearm 98% 108 mm",
    "53 mm Hand 96% 51 mm",
    "343 mm Wing finger 97% 333 mm",
  ]

  tab.click("Let it fly")
  expect tab.texts(css(".report dd")) == ["0.98 m", "95%", "620 mm", "605 mm"]
  expect tallies(tab) == ["fold: 1 restored, at best 98% round"]
}
