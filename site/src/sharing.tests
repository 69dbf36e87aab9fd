// Animals' links, from the sender's report to the friend's bench.
import json
import random
import test_tabs { BrowserTab, css }
import ./player { Player }
import ./tabs {
  dig_in, figures, friends_link, is_flying, joins, lagoon, lagoon_7, link_to, make_my_work,
  messages, next_frame, open_link, plain_link, progress, report, store, tallies,
}
import ./rules/bench { Bench }
import ./rules/fossil { Find, Fossil }
import ./rules/helpers
import ./rules/notebook { Dig, Notebook }
import ./rules/restoration { Restoration }
import ./rules/strain { Strain }
import ./rules/unpacking

with test_tabs

fn animal_link(find: Find, animal: Restoration) -> Text {
  "{link_to(find)}&animal={animal.code(find)}"
}

fn squashed(find: Find) -> Restoration {
  Restoration.on(unpacking.unpack(Fossil(find), unpacking.wide_aspect))
}

fn squashed_link() -> Text { animal_link(lagoon_7, squashed(lagoon_7)) }

const limping: List<Text> = [
  "Not accepted yet",
  "Lithovenator claudicans",
  "1.11 m",
  "58%",
  "673 mm",
  "738 mm",
  "Under 95% round: the shells on slabs 1, 2 and 3.",
  "Under 97% alike: the forearm on slabs 1 and 2 the wing finger on slabs 1, 2 and 3",
]

test "a link opens in flight until the first move, and then on the bench with that move kept" {
  set_time_limit(120s)
  tab = open_link(squashed_link())
  expect is_flying(tab) and report(tab) == limping and messages(tab).is_empty()
  tab.click("Back to the bench")
  as_sent = figures(tab)
  expect joins(tab) == "2 of 2" and tab.is_disabled("Undo")
  expect as_sent[..3] == ["Slab 1 of 3 61% round", "Slab 2 of 3 57% round", "Slab 3 of 3 56% round"]
  expect as_sent[6] == "320 mm Wing finger 80% 401 mm"

  tab.reload()
  expect report(tab) == limping and tab.stored(:local, "notebook") is none
  for key in ["escape", "n", "1"] { tab.press(key) }
  stretched = figures(tab)
  expect stretched != as_sent and tab.address() == plain_link
  tab.press("ctrl+z")
  expect figures(tab) == as_sent and tab.is_disabled("Undo")
  tab.press("ctrl+shift+z")

  tab.reload()
  expect not is_flying(tab) and joins(tab) == "2 of 2" and figures(tab) == stretched
}

test "an accepted animal opens on a phone, all in view, and counts only when the friend flies it" {
  set_time_limit(120s)
  find = Find { quarry: :bed, number: 2 }
  sent = Restoration { strains: List.filled(5, Strain {}), facing: 900 }
  tab = open_link(animal_link(find, sent), size: (360, 700))
  expect report(tab) == ["Accepted", "Heliovenator verus", "1.31 m", "100%", "731 mm", "731 mm"]
  expect tallies(tab).is_empty()
  tab.click("Back to the bench")
  next_frame()
  expect tallies(tab).is_empty()

  friend = Player { tab, fossil: Fossil(find) }
  for facing in [0, 900, 1800, 2700] {
    expect friend.sees_all_of(helpers.joined(friend.fossil, [], facing: facing)) == (facing == 900)
  }

  tab.click("Let it fly")
  expect tallies(tab) == ["bed: 1 restored, at best 100% round"]
}

test "Back returns to an animal that wasn't moved, and to the bench of one that was" {
  set_time_limit(120s)
  tab = open_link(squashed_link())
  for has_moved in [false, true] {
    if has_moved {
      for key in ["escape", "n", "e"] { tab.press(key) }
    }

    dig_in(tab, :cliffs)
    expect not is_flying(tab) and joins(tab) == "0 of 4"
    tab.back()
    expect if has_moved {
      not is_flying(tab) and joins(tab) == "2 of 2"
    } else {
      report(tab) == limping
    }
  }
}

test "a link that's cut short or can't be read opens as its plain link would, and says so" {
  set_time_limit(180s)
  link = squashed_link()
  broken = each(
    link.first_bytes(link.size - 1),
    link.first_bytes(link.size - 10),
    "{plain_link}&animal=",
    "{plain_link}&animal",
    "{plain_link}&ani",
    "{plain_link}&animal=%ff%",
    animal_link(lagoon(8), squashed(lagoon_7)).replace("find=8", "find=7"),
  )

  tab = open_link(broken)
  expect not is_flying(tab) and joins(tab) == "0 of 2" and tab.address() == plain_link
  expect messages(tab).size == 1 and messages(tab)[0].starts_with("That link was broken")
  expect figures(tab) == figures(open_link(plain_link, browser: "another"))
}

test "what a mail program adds to a link does it no harm" {
  tab = open_link("{squashed_link()}&from=mail#top")
  expect report(tab) == limping and messages(tab).is_empty()
}

// What follows the site's address in the link that a button copies.
fn copied_by(tab: BrowserTab, button: Str) -> Text {
  tab.click(button)
  expect messages(tab).any(it => it.starts_with("Copied."))
  expect not tab.bounding_box(css(".toasts")).overlaps(tab.bounding_box(css("aside")))
  link = tab.copied() else panic("nothing was copied")
  "{link.strip_prefix(site) else panic("it's on another site")}"
}

const site = "https://page.test"

fn fly_and_copy(me: Player) -> Text {
  me.tab.click("Let it fly")
  copied_by(me.tab, "Copy this animal's link")
}

test "an animal that's joined by hand and sent limps just the same for a friend" {
  set_time_limit(180s)
  me = Player(find: lagoon_7)
  me.assemble()
  friend = open_link(fly_and_copy(me), browser: "friend")
  expect is_flying(friend) and report(friend) == limping and report(me.tab) == limping
  friend.click("Back to the bench")
  next_frame()
  expect Player { tab: friend, fossil: me.fossil }.sees_all_of(me.bench())
}

test "a shell that's a hair either side of round gets the same stamp for a friend" {
  set_time_limit(120s)
  (roundness, stamp, faults) = each(
    (0.9451, "Accepted", ""),
    (0.9449, "Not accepted yet", "Under 95% round: the shells on slab 3."),
  )

  pull = Strain.along(0.0, 1.0 / F64(roundness).sqrt())
  me = Player.with_strains(lagoon_7, [Strain {}, Strain {}, pull])
  friend = open_link(fly_and_copy(me), browser: "friend")
  expect report(friend) == report(me.tab) and report(friend)[0] == stamp
  expect friend.texts(css(".faults li")).join("|") == faults
}

test "the largest animal's link is within a thousand characters" {
  set_time_limit(180s)
  find = Find { quarry: :fold, number: 12 }
  link = fly_and_copy(Player.with_strains(find, squashed(find).strains))
  friend = open_link(link, browser: "friend")
  shown = friend.texts(css(".report h2, .report dd"))
  expect link.size <= 1000 and shown[..2] == ["Aurognathus nasutus", "0.93 m"]
  expect shown[3..] == ["687 mm", "656 mm"]
  friend.click("Back to the bench")
  expect joins(friend) == "8 of 8"
    and friend.texts(css(".pair"))[0] == "108 mm Upper arm 95% 103 mm"
}

test "while a friend's animal flies, the puzzle's link is plain, and the animal's can be passed on" {
  set_time_limit(120s)
  tab = open_link("{squashed_link()}&from=mail#top")
  expect copied_by(tab, "Copy this animal's link") == squashed_link()
  link = copied_by(tab, "Copy this puzzle's link")
  third = open_link(link, browser: "third")
  expect link == plain_link and joins(third) == "0 of 2" and messages(third).is_empty()
  expect progress(third)[0] == "0 of 3"
}

test "a friend who stretches the animal sends their own, and not the one that came" {
  set_time_limit(120s)
  tab = open_link(squashed_link())
  for key in ["escape", "n", "1", "1"] { tab.press(key) }
  tab.click("Let it fly")
  reply = open_link(copied_by(tab, "Copy this animal's link"), browser: "third")
  expect report(reply) == report(tab) and report(reply) != limping
}

type StubbornCopier {}

StubbornCopier is Copier {
  fn write(self, _link: Str) -> Copier.write { :refused }
}

test "a link that the browser won't copy is shown, ready to be copied by hand"
    with Copier = StubbornCopier {} {
  set_time_limit(120s)
  tab = open_link(squashed_link(), size: (360, 700))
  for (button, link) in [
    ("Copy this animal's link", squashed_link()),
    ("Copy this puzzle's link", "{plain_link}"),
  ] {
    tab.click(button)
    expect tab.value(css("textarea")) == site + link and tab.is_focused(css("textarea"))
    expect messages(tab).is_empty() and not tab.overflows_horizontally(css("dialog"))
    tab.press("escape")
    expect is_flying(tab) and tab.count(css("textarea")) == 0
  }
}

test "watching an animal loses none of your own work on its fossil, and nor does a broken link" {
  set_time_limit(120s)
  tab = make_my_work()
  (own, saved) = (figures(tab), tab.stored(:local, "notebook"))
  tab.visit(squashed_link())
  tab.hide()
  tab.show()
  expect report(tab) == limping and messages(tab).is_empty()
  for key in ["escape", "n", "+", "ctrl+z"] { tab.press(key) }
  tab.click("Let it fly")
  expect report(tab) == limping

  for link in ["{plain_link}", "{squashed_link()}0"] {
    tab.visit(link)
    expect figures(tab) == own and tab.stored(:local, "notebook") == saved
  }
}

test "a move that replaces your own work is warned of, and Undo brings that work back" {
  set_time_limit(120s)
  tab = make_my_work()
  own = figures(tab)
  tab.visit(squashed_link())
  tab.click("Back to the bench")
  as_sent = figures(tab)
  expect messages(tab).size == 1 and messages(tab)[0].starts_with("A move here replaces")

  for key in each(["n", "1"].list(), ["shift+r"].list()) { tab.press(key) }
  expect messages(tab).is_empty() and figures(tab) != as_sent
  tab.press("ctrl+z")
  expect figures(tab) == as_sent
  tab.press("ctrl+z")
  expect tab.is_disabled("Undo")
  tab.reload()
  expect joins(tab) == "0 of 2" and figures(tab) == own
}

test "your own animal's link puts nothing at stake" {
  set_time_limit(120s)
  me = Player.with_joined(Strain.along(0.785, 1.4))
  me.tab.visit(fly_and_copy(me))
  me.tab.click("Back to the bench")
  expect messages(me.tab).is_empty()
  for key in ["n", "1", "ctrl+z"] { me.tab.press(key) }
  expect me.tab.is_disabled("Undo")
}

test "another tab's moves leave a borrowed animal alone, until it's moved and the tabs share a bench" {
  set_time_limit(120s)
  watching = open_link(squashed_link())
  working = make_my_work()
  own = figures(working)
  expect report(watching) == limping

  for key in ["escape", "n", "1"] { watching.press(key) }
  expect joins(working) == "2 of 2" and figures(working) == figures(watching)
  for _ in 0..2 { watching.press("ctrl+z") }
  expect figures(working) == own

  for key in ["n", "1"] { working.press(key) }
  expect figures(watching) == figures(working) and figures(watching) != own
}

const bring_back = "Bring back my work"

fn offers(tab: BrowserTab) -> Int { tab.count(css("button", showing: bring_back)) }

fn saved_bench(tab: BrowserTab) -> Bench { Player { tab, fossil: Fossil(lagoon_7) }.bench() }

fn move_friends_animal(keys: [Str]) -> BrowserTab {
  tab = open_link(friends_link)
  tab.click("Back to the bench")
  for key in keys { tab.press(key) }
  tab
}

test "replaced work can be brought back in either tab after both have moved, and that's a move" {
  set_time_limit(120s)
  first = make_my_work()
  (own, own_figures) = (saved_bench(first), figures(first))
  second = move_friends_animal(["n", "1"])
  for key in ["n", "e"] { first.press(key) }

  for tab in [first, second] {
    before = saved_bench(tab)
    tab.click(css("button", showing: bring_back))
    expect saved_bench(tab) == own and figures(first) == own_figures
    expect figures(second) == own_figures
    tab.press("ctrl+z")
    expect saved_bench(tab) == before and joins(tab) == "2 of 2"
  }
}

test "replaced work outlasts a reload, another fossil, and more moves than Undo keeps" {
  set_time_limit(600s)
  tab = make_my_work()
  own = saved_bench(tab)
  tab.visit(friends_link)
  tab.click("Back to the bench")
  expect messages(tab).size == 1 and messages(tab)[0].contains(bring_back) and offers(tab) == 0

  tab.press("t")
  tab.reload()
  tab.visit("/?quarry=lagoon&find=8")
  expect offers(tab) == 0
  tab.visit(plain_link)
  expect offers(tab) == 1

  tab.press("n")
  for _ in 0..1001 { tab.press("e") }
  tab.click(css("button", showing: bring_back))
  expect saved_bench(tab) == own and joins(tab) == "0 of 2"
}

test "with no work of your own, there's no warning and nothing to bring back" {
  set_time_limit(120s)
  tab = move_friends_animal([])
  expect messages(tab).is_empty()
  tab.press("t")
  tab.reload()
  for link in ["/?quarry=lagoon&find=8", plain_link] { tab.visit(link) }
  expect joins(tab) == "2 of 2" and messages(tab).is_empty() and offers(tab) == 0
}

test "your work outlasts a move on the same link in each of two tabs" {
  set_time_limit(120s)
  own = saved_bench(make_my_work())
  tabs = [open_link(friends_link), open_link(friends_link)]
  for tab in tabs {
    tab.click("Back to the bench")
    for key in ["n", "e"] { tab.press(key) }
  }

  tabs[1].click(css("button", showing: "0 of 2 joins"))
  expect saved_bench(tabs[1]) == own and joins(tabs[0]) == "0 of 2"
}

fn is_kept(tab: BrowserTab, work: Bench) -> Bool {
  (tab.stored(:local, "notebook") else "").contains(json.encode(work))
}

// The benches that the page's offers bring back, in order.
fn offered(tab: BrowserTab) -> List<Bench> {
  List.filled_by(offers(tab), i => {
    for key in ["escape", "n", "left"] { tab.press(key) }
    tab.click(css(".replaced li:nth-child({i + 1}) button"))
    saved_bench(tab)
  })
}

type Deed = take_animal | move | start_over | undo | redo | reload | look_away | bring_back

test "whatever two tabs do, each bench that a friend's animal replaced is kept and offered" {
  set_time_limit(300s)
  var rng = random.new(each(1, 2)), replaced = List<Bench>()
  tabs = [make_my_work(), open_link(plain_link)]
  for deed in [Deed.take_animal] + List.filled_by(20, _ => Deed.all[rng.below(Deed.all.size)]) {
    tab = tabs[rng.below(2)]
    match deed {
      :take_animal => {
        // This makes sure that the player's bench isn't just the friend's.
        for key in ["escape", "n", "4"] { tab.press(key) }
        if not replaced.has(saved_bench(tab)) { replaced.push(saved_bench(tab)) }
        tab.visit(if rng.below(2) == 0 { friends_link } else { squashed_link() })
        for key in ["escape", "n", "e"] { tab.press(key) }
      }
      :move => for key in ["n", "2"] { tab.press(key) }
      :start_over => tab.press("shift+r")
      :undo => for _ in 0..2 { tab.press("ctrl+z") }
      :redo => tab.press("ctrl+shift+z")
      :reload => tab.reload()
      :look_away => {
        tab.visit("/?quarry=lagoon&find=8")
        for key in ["n", "e"] { tab.press(key) }
        tab.visit(plain_link)
      }
      :bring_back => expect offered(tab) == replaced
    }

    expect replaced.all(it => is_kept(tab, it)) and tabs.all(it => offers(it) == replaced.size)
  }

  expect offered(tabs[0]) == replaced
}

// Ways in which the work may not be in the notebook that the friend's tab has read.
type Mishap = saved_unheard | forgotten_before_link | forgotten_after_link

test "work that the friend's tab didn't see saved is kept too" {
  set_time_limit(180s)
  mishap = each(Mishap.all)
  working = make_my_work()
  var own = saved_bench(working)
  if mishap == :forgotten_before_link { working.store(:local, "notebook", "\{}") }
  watching = move_friends_animal([])
  if mishap != :forgotten_before_link { working.close() }
  if mishap == :forgotten_after_link { watching.store(:local, "notebook", "\{}") }
  if mishap == :saved_unheard {
    own.turn(0, 100)
    newer = Notebook { digs: [Dig { find: lagoon_7, bench: own, was_moved: true }] }
    store(watching, newer, is_heard: false)
  }

  for key in ["n", "1"] { watching.press(key) }
  expect joins(watching) == "2 of 2" and is_kept(watching, own) and offered(watching) == [own]
}
