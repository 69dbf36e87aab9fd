// Helpers for the page tests, which open a tab and read back its words and figures. Those that find
// things on the canvas are in player.tests.
import json
import test_tabs { BrowserTab, css, open_blank_tab, wait }
import ./rules/fossil { Find, Number }
import ./rules/notebook { Notebook }
import ./rules/quarry { Quarry }

pub fn lagoon(number: Number) -> Find { Find { quarry: :lagoon, number } }
pub fn cliffs(number: Number) -> Find { Find { quarry: :cliffs, number } }

pub fn link_to(find: Find) -> Text { "/?quarry={find.quarry.name}&find={find.number}" }

pub const lagoon_7 = lagoon(7)
pub const plain_link = link_to(lagoon_7)

// Lagoon 7 in one piece, with its first slab 67% round.
pub const friends_link = "/?quarry=lagoon&find=7&animal=03843fc999999999999a00000000000000000000000"
  + "0000000003fc999999999999abfc999999999999a0000000000000000accb73bb"

// Painting without a GPU is slow, so a tab runs at four frames a second, and in a small window
// unless a test needs another.
const frames_a_second = 4
pub const small_window = (800, 500)
pub const large_window = (1280, 800)

pub fn next_frame() { wait(300ms) }

// Waits for the view to stop gliding.
pub fn settle() { wait(1500ms) }

// Tabs share what's saved if they're in the same browser.
pub fn new_tab(
  size: (Int, Int) = small_window,
  browser: Str = "mine",
  has_touch: Bool = false,
) -> BrowserTab {
  tab = open_blank_tab(browser: browser)
  if has_touch { tab.add_touch_screen() }
  tab.resize(size.0, size.1)
  tab.set_frame_rate(frames_a_second)
  tab
}

pub fn open_link(
  link: Str,
  size: (Int, Int) = small_window,
  browser: Str = "mine",
  has_touch: Bool = false,
) -> BrowserTab {
  tab = new_tab(size: size, browser: browser, has_touch: has_touch)
  tab.visit(link)
  next_frame()
  tab
}

// Presses each key that many times.
pub fn press_each(tab: BrowserTab, presses: [(Str, Int)]) {
  for (key, count) in presses {
    for _ in 0..count { tab.press(key) }
  }
}

pub fn look_at(tab: BrowserTab, find: Find) { tab.visit(link_to(find)) }

pub fn dig_in(tab: BrowserTab, quarry: Quarry) {
  tab.click("New fossil")
  tab.click(quarry.title)
}

// Opens Lagoon 7, and stretches its first slab.
pub fn make_my_work(size: (Int, Int) = small_window, has_touch: Bool = false) -> BrowserTab {
  tab = open_link(plain_link, size: size, has_touch: has_touch)
  for key in ["n", "3", "3", "3"] { tab.press(key) }
  expect joins(tab) == "0 of 2" and gauge(tab) == "Slab 1 of 3 55% round"
  tab
}

pub fn store(tab: BrowserTab, notebook: Notebook, is_heard: Bool = true) {
  tab.store(:local, "notebook", json.encode(notebook), is_heard: is_heard)
}

// The whole text of an element that the page has just one of.
fn text_of(tab: BrowserTab, selector: Str) -> Text {
  [only] = tab.texts(css(selector)) else panic("there isn't just one {selector}")
  only
}

pub fn specimen(tab: BrowserTab) -> Text { text_of(tab, "header hgroup p") }
pub fn gauge(tab: BrowserTab) -> Text { text_of(tab, ".reading") }
pub fn is_flying(tab: BrowserTab) -> Bool { tab.is_visible(css("#sky")) }
pub fn messages(tab: BrowserTab) -> List<Text> { tab.texts(css(".toast")) }

// Each warning's words, without its button's.
pub fn warnings(tab: BrowserTab) -> List<Text> {
  tab.texts(css("[data-kind=warning]")).map(it => it.split_text(" OK")[0])
}

// The checklist's counts: of round shells, except in Mountain Fold, and then of joins and pairs.
pub fn progress(tab: BrowserTab) -> List<Text> { tab.texts(css(".checklist .number")) }
pub fn joins(tab: BrowserTab) -> Text { progress(tab).reversed()[1] }

pub fn report(tab: BrowserTab) -> List<Text> {
  tab.texts(css(".stamp, .report h2, .report dd, .faults > li"))
}

// The three gauges of a Lagoon find, its calipers and its joins. It leaves no slab picked.
pub fn figures(tab: BrowserTab) -> List<Text> {
  var seen = List<Text>()
  tab.press("escape")
  for _ in 0..3 {
    tab.press("n")
    seen.push(gauge(tab))
  }

  tab.press("escape")
  seen + tab.texts(css(".pair")) + [joins(tab)]
}

// Every tally that the quarries' dialog shows, each after its quarry's name.
pub fn tallies(tab: BrowserTab) -> List<Text> {
  tab.click("New fossil")
  shown = Quarry.all.flat_map(quarry => {
    tab.texts(css(".quarry-{quarry.name} .success")).map(it => "{quarry.name}: {it}")
  })

  tab.click("Cancel")
  shown
}
