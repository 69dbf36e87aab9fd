// Animals' links, from the sender's report to the friend's bench.
import test_tabs { BrowserTab, css }
import ./player { Player }
import ./rules/fossil { Find, Fossil }
import ./rules/restoration { Restoration }
import ./rules/strain { Strain }
import ./rules/unpacking
import ./tabs {
  dig_in, figures, is_flying, joins, lagoon, lagoon_7, link_to, messages, next_frame, open_link,
  plain_link, progress, report, tallies,
}

with test_tabs

pub fn animal_link(find: Find, animal: Restoration) -> Text {
  "{link_to(find)}&animal={animal.code(find)}"
}

fn squashed(find: Find) -> Restoration {
  Restoration.on(unpacking.unpack(Fossil(find), unpacking.wide_aspect))
}

pub fn squashed_link() -> Text { animal_link(lagoon_7, squashed(lagoon_7)) }

pub const limping: List<Text> = [
  "Not accepted yet",
  "Lithovenator claudicans",
  "1.11 m",
  "58%",
  "673 mm",
  "738 mm",
  "Under 95% round: the shells on slabs 1, 2 and 3.",
  "Under 97% alike: the forearm on slabs 1 and 2 the wing finger on slabs 1, 2 and 3",
]

test "a link opens in flight until the first move, and then on the bench with that move kept" {
  set_time_limit(120s)
  tab = open_link(squashed_link())
  expect is_flying(tab) and report(tab) == limping and messages(tab).is_empty()
  tab.click("Back to the bench")
  as_sent = figures(tab)
  expect joins(tab) == "2 of 2" and tab.is_disabled("Undo")
  expect as_sent[..3] == ["Slab 1 of 3 61% round", "Slab 2 of 3 57% round", "Slab 3 of 3 56% round"]
  expect as_sent[6] == "320 mm Wing finger 80% 401 mm"

  tab.reload()
  expect report(tab) == limping and tab.stored(:local, "notebook") is none
  for key in ["escape", "n", "1"] { tab.press(key) }
  stretched = figures(tab)
  expect stretched != as_sent and tab.address() == plain_link
  tab.press("ctrl+z")
  expect figures(tab) == as_sent and tab.is_disabled("Undo")
  tab.press("ctrl+shift+z")

  tab.reload()
  expect not is_flying(tab) and joins(tab) == "2 of 2" and figures(tab) == stretched
}

test "an accepted animal counts in a tally only when the friend flies it" {
  set_time_limit(120s)
  find = Find { quarry: :bed, number: 2 }
  tab = open_link(animal_link(find, Restoration {
    strains: List.filled(5, Strain {}),
    facing: 900,
  }))

  expect report(tab)[0] == "Accepted" and tallies(tab).is_empty()
  tab.click("Back to the bench")
  next_frame()
  expect tallies(tab).is_empty()
  tab.click("Let it fly")
  expect tallies(tab) == ["bed: 1 restored, at best 100% round"]
}

test "Back returns to an animal that wasn't moved, and to the bench of one that was" {
  set_time_limit(120s)
  tab = open_link(squashed_link())
  for has_moved in [false, true] {
    if has_moved {
      for key in ["escape", "n", "e"] { tab.press(key) }
    }

    dig_in(tab, :cliffs)
    expect not is_flying(tab) and joins(tab) == "0 of 4"
    tab.back()
    expect if has_moved {
      not is_flying(tab) and joins(tab) == "2 of 2"
    } else {
      report(tab) == limping
    }
  }
}

test "a link that's cut short or can't be read opens as its plain link would, and says so" {
  set_time_limit(180s)
  link = squashed_link()
  broken = each(
    link.first_bytes(link.size - 1),
    link.first_bytes(link.size - 10),
    "{plain_link}&animal=",
    "{plain_link}&animal",
    "{plain_link}&ani",
    "{plain_link}&animal=%ff%",
    animal_link(lagoon(8), squashed(lagoon_7)).replace("find=8", "find=7"),
  )

  tab = open_link(broken)
  expect not is_flying(tab) and joins(tab) == "0 of 2" and tab.address() == plain_link
  expect messages(tab).size == 1 and messages(tab)[0].starts_with("That link was broken")
  expect figures(tab) == figures(open_link(plain_link, browser: "another"))
}

test "what a mail program adds to a link does it no harm" {
  tab = open_link("{squashed_link()}&from=mail#top")
  expect report(tab) == limping and messages(tab).is_empty()
}

// What follows the site's address in the link that a button copies.
fn copied_by(tab: BrowserTab, button: Str) -> Text {
  tab.click(button)
  expect messages(tab).any(it => it.starts_with("Copied."))
  expect not tab.bounding_box(css(".toasts")).overlaps(tab.bounding_box(css("aside")))
  link = tab.copied() else panic("nothing was copied")
  "{link.strip_prefix(site) else panic("it's on another site")}"
}

const site = "https://page.test"

pub fn fly_and_copy(me: Player) -> Text {
  me.tab.click("Let it fly")
  copied_by(me.tab, "Copy this animal's link")
}

test "an animal that's joined by hand and sent limps just the same for a friend" {
  set_time_limit(180s)
  me = Player(find: lagoon_7)
  me.assemble()
  friend = open_link(fly_and_copy(me), browser: "friend")
  expect is_flying(friend) and report(friend) == limping and report(me.tab) == limping
  friend.click("Back to the bench")
  next_frame()
  expect Player { tab: friend, fossil: me.fossil }.sees_all_of(me.bench())
}

test "a shell that's a hair either side of round gets the same stamp for a friend" {
  set_time_limit(120s)
  (roundness, stamp, faults) = each(
    (0.9451, "Accepted", ""),
    (0.9449, "Not accepted yet", "Under 95% round: the shells on slab 3."),
  )

  pull = Strain.along(0.0, 1.0 / F64(roundness).sqrt())
  me = Player.with_strains(lagoon_7, [Strain {}, Strain {}, pull])
  friend = open_link(fly_and_copy(me), browser: "friend")
  expect report(friend) == report(me.tab) and report(friend)[0] == stamp
  expect friend.texts(css(".faults li")).join("|") == faults
}

test "the largest animal's link is within a thousand characters" {
  set_time_limit(180s)
  find = Find { quarry: :fold, number: 12 }
  link = fly_and_copy(Player.with_strains(find, squashed(find).strains))
  friend = open_link(link, browser: "friend")
  shown = friend.texts(css(".report h2, .report dd"))
  expect link.size <= 1000 and shown[..2] == ["Aurognathus nasutus", "0.93 m"]
  expect shown[3..] == ["687 mm", "656 mm"]
  friend.click("Back to the bench")
  expect joins(friend) == "8 of 8"
    and friend.texts(css(".pair"))[0] == "108 mm Upper arm 95% 103 mm"
}

test "while a friend's animal flies, the puzzle's link is plain, and the animal's can be passed on" {
  set_time_limit(120s)
  tab = open_link("{squashed_link()}&from=mail#top")
  expect copied_by(tab, "Copy this animal's link") == squashed_link()
  link = copied_by(tab, "Copy this puzzle's link")
  third = open_link(link, browser: "third")
  expect link == plain_link and joins(third) == "0 of 2" and messages(third).is_empty()
  expect progress(third)[0] == "0 of 3"
}

test "a friend who stretches the animal sends their own, and not the one that came" {
  set_time_limit(120s)
  tab = open_link(squashed_link())
  for key in ["escape", "n", "1", "1"] { tab.press(key) }
  tab.click("Let it fly")
  reply = open_link(copied_by(tab, "Copy this animal's link"), browser: "third")
  expect report(reply) == report(tab) and report(reply) != limping
}

pub data StubbornCopier {}

pub StubbornCopier is Copier {
  fn write(self, _link: Str) -> Copier.write { :refused }
}

test "a link that the browser won't copy is shown, ready to be copied by hand"
    with Copier = StubbornCopier {} {
  set_time_limit(120s)
  tab = open_link(squashed_link())
  for (button, link) in [
    ("Copy this animal's link", squashed_link()),
    ("Copy this puzzle's link", "{plain_link}"),
  ] {
    tab.click(button)
    expect tab.value(css("textarea")) == site + link and tab.is_focused(css("textarea"))
    expect messages(tab).is_empty()
    tab.press("escape")
    expect is_flying(tab) and tab.count(css("textarea")) == 0
  }
}
