import test_tabs { css }
import ./player { Player }
import ./rules/fossil { Find, Fossil }
import ./rules/strain { Strain }
import ./tabs {
  cliffs, gauge, is_flying, joins, lagoon, lagoon_7, open_link, progress, report, specimen, tallies,
}

with test_tabs

test "a fossil that's restored by hand is accepted upside down, and leads on to the next quarry" {
  set_time_limit(180s)
  me = Player()
  for slab in 0..3 { me.unsquash(slab) }
  me.turn_to(0, 1800)
  me.assemble()
  expect me.tab.has_text(css(".advice"), "Restored!")
  me.tab.click("Let it fly")
  expect me.tab.texts(css(".stamp")) == ["Accepted"] and me.tab.count(css(".faults")) == 0
  expect me.tab.texts(css(".report h2"))[0].ends_with(" verus")
  me.tab.click("Next: Shale Cliffs")
  expect joins(me.tab) == "0 of 4" and not is_flying(me.tab)
}

test "an animal that's stretched too wide flies at that width, and the report says what's wrong" {
  me = Player.with_joined(Strain.along(0.0, 1.25))
  tips = me.fossil.bones.flat_map(it => it.bone.sections.map(section => section.center.x))
  wingspan = 1.25 * 2.0 * (tips.max() else 0.0) / 1000.0
  me.tab.click("Let it fly")
  expect me.tab.texts(css(".stamp")) == ["Not accepted yet"]
  expect me.tab.texts(css(".report dd"))[..2] == ["{wingspan.to_fixed(2)} m", "64%"]
  expect me.tab.texts(css(".faults li")) == ["Under 95% round: the shells on slabs 1, 2 and 3."]
  me.tab.click("Back to the bench")
  expect joins(me.tab) == "2 of 2"
}

test "one shell that's a little out makes the true animal a doubtful one" {
  set_time_limit(120s)
  tab = Player.with_joined(Strain {}, find: lagoon_7).tab
  tab.click("Let it fly")
  expect report(tab)[..2] == ["Accepted", "Lithovenator verus"]

  tab.click("Back to the bench")
  for key in ["n", "1", "1"] { tab.press(key) }
  expect gauge(tab) == "Slab 1 of 3 92% round"
  tab.click("Let it fly")
  expect report(tab)[..2] == ["Not accepted yet", "Lithovenator dubius"] and report(tab)[3] == "97%"
  expect tab.texts(css(".faults li")) == ["Under 95% round: the shells on slab 1."]
}

test "a lopsided animal's report tells its long wing from its short one" {
  me = Player.with_joined(Strain.along(0.785, 1.4), find: cliffs(7))
  me.tab.click("Let it fly")
  lengths = me.tab.texts(css(".report dd"))[2..].map(it => it.cut(' ').0.to_int() else 0)
  expect lengths[0] + 50 < lengths[1]
  expect me.tab.texts(css(".faults li"))[1].starts_with("Under 97% alike:")
  expect me.tab.texts(css(".faults li li")).map(it => it.cut_text(" on ").0)
    == ["the upper arm", "the forearm", "the hand", "the wing finger"]
}

test "the report gives each unmatched pair with the slabs that carry it, and no other pair" {
  set_time_limit(120s)
  me = Player(find: lagoon(7))
  me.assemble()
  expect me.tab.count(css(".pair")) == 4
  me.tab.click("Let it fly")
  expect me.tab.texts(css(".faults li"))[0] == "Under 95% round: the shells on slabs 1, 2 and 3."
  expect me.tab.texts(css(".faults li li"))
    == ["the forearm on slabs 1 and 2", "the wing finger on slabs 1, 2 and 3"]
}

test "Next leads from Chalk Badlands to Bone Bed, and on to Mountain Fold" {
  set_time_limit(120s)
  (quarry, next) = each((Quarry.badlands, "Bone Bed"), (Quarry.bed, "Mountain Fold"))
  me = Player.with_joined(Strain {}, find: Find { quarry, number: 1 })
  me.tab.click("Let it fly")
  me.tab.click("Next: {next}")
  expect specimen(me.tab).starts_with(next)
  me.tab.click("New fossil")
  expect me.tab.texts(css(".quarry strong"))[2..] == ["Chalk Badlands", "Bone Bed", "Mountain Fold"]
}

test "Next leads from Mountain Fold, the last quarry, to another of its finds" {
  set_time_limit(120s)
  tab = Player.with_joined(Strain {}, find: Find { quarry: :fold, number: 12 }).tab
  tab.click("Let it fly")
  expect report(tab)[0] == "Accepted"
  tab.click("Next: Mountain Fold")
  expect specimen(tab).starts_with("Mountain Fold") and joins(tab) == "0 of 8"
}

test "a bare slab that's 20% out flies unaccepted, for its bones and not for any shell" {
  set_time_limit(120s)
  find = Find { quarry: :bed, number: 2 }
  slabs = Fossil(find).slabs
  bare = slabs.find_where(it => it.is_bare()) else panic("there are two")
  var strains = List.filled(5, Strain {})
  strains[bare] = Strain.along(each(0.0, 0.8, 1.6, 2.4), 1.2)
  me = Player.with_strains(find, strains)
  expect progress(me.tab)[..2] == ["3 of 3", "4 of 4"]
  me.tab.click("Let it fly")
  expect me.tab.texts(css(".stamp")) == ["Not accepted yet"]
  expect me.tab.texts(css(".report dd"))[1] == "100%"
    and not me.tab.has_text(css(".faults"), "shell")
  faults = me.tab.texts(css(".faults li li"))
  expect slabs[bare].clue_bones().any(clue => faults.any(it => {
    it.starts_with("{clue.pair.phrase} on slabs")
      and it.cut_text(" on ").1?.contains("{bare + 1}") == true
  }))
}

test "a copied link gives a friend the same fossil, still in pieces" {
  me = Player.with_joined(Strain {}, find: cliffs(7))
  me.tab.click("Let it fly")
  me.tab.click("Copy this puzzle's link")
  expect (me.tab.copied() else "").ends_with("/?quarry=cliffs&find=7")
  friend = open_link(me.tab.address(), browser: "friend")
  expect joins(friend) == "0 of 4"
}

test "an accepted fossil is counted in its quarry, once however often it flies" {
  me = Player.with_joined(Strain.along(0.0, 1.01), find: cliffs(7))
  for _ in 0..2 {
    me.tab.click("Let it fly")
    me.tab.click("Back to the bench")
  }

  me.tab.reload()
  expect tallies(me.tab) == ["cliffs: 1 restored, at best 98% round"]
}
