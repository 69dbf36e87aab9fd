import test_tabs { css }
import ./player { Player }
import ./rules/fossil { Find, Fossil }
import ./rules/plane
import ./rules/strain { Strain }
import ./tabs { gauge }

with test_tabs

fn rows(me: Player) -> List<Text> { me.tab.texts(css(".clues li")) }

// Each row's own length, and then its twin's.
fn lengths(me: Player) -> List<(Int, Int)> {
  numbers = me.tab.texts(css(".clues .figure"))
    .map(it => it.replace("twin ", "").cut(' ').0.to_int() else panic("that's no length"))
  numbers.chunks(2).map(it => (it[0], it[1]))
}

test "a bare slab lists its clue bones in place of the loupe and the gauge" {
  me = Player(find: Find { quarry: :bed, number: 1 })
  for slab, it in me.fossil.slabs {
    me.tab.click("Next slab")
    expect me.tab.count(css("#loupe")) == Int(not it.is_bare())
    expect me.tab.has_text(css(".slab-tools"), "% round") == not it.is_bare()
    expect rows(me).size == it.clue_bones().size and me.tab.is_focused("Next slab")
    if it.is_bare() { expect gauge(me.tab) == "Slab {slab + 1} of 5 No shell" }
  }
}

test "each row says which way its bone is out, on either side of the animal" {
  set_time_limit(120s)
  find = Find { quarry: :bed, number: 1 }
  fossil = Fossil(find)
  slab = player.bare_slabs(fossil)[each(0, 1)]
  (factor, fit) = each((1.2, "too long"), (0.8, "too short"), (1.02, "matched"))
  clue = fossil.slabs[slab].clue_bones()[0]
  bone = fossil.bone(clue).bone
  var strains = List.filled(5, Strain {})
  strains[slab] = Strain.along(plane.angle_of(bone.line()), factor)
  me = Player.with_strains(find, strains)
  me.choose(slab)
  length = plane.distance(bone.start(), bone.end())
  expect rows(me)[0]
    == "{clue.pair.title} {(factor * length).to_fixed(0)} mm twin {length.to_fixed(0)} mm {fit}"
}

test "the figures ignore turning, and follow a twin's slab, Start over and Undo" {
  set_time_limit(180s)
  me = Player(find: Find { quarry: :bed, number: 2 })
  slab = player.bare_slabs(me.fossil)[0]
  me.choose(slab)
  (first_rows, first) = (rows(me), lengths(me))
  for _ in 0..9 { me.tab.press("e") }
  expect rows(me) == first_rows

  twin = me.fossil.bone(me.fossil.slabs[slab].clue_bones()[0].twin())
  me.show_all()
  me.pull(twin.fragments[0].slab, twin.bone.line(), 1.2)
  me.choose(slab)
  (later_rows, later) = (rows(me), lengths(me))
  expect later.map(it => it.0) == first.map(it => it.0) and later[0].1 > first[0].1

  me.tab.click("Start over")
  expect rows(me) == first_rows
  me.tab.click("Undo")
  expect rows(me) == later_rows
}

test "the figures follow a drag before it's let go" {
  me = Player(find: Find { quarry: :bed, number: 2 })
  slab = player.bare_slabs(me.fossil)[0]
  me.choose(slab)
  before = lengths(me)[0]
  me.hold_pull(slab, me.fossil.bone(me.fossil.slabs[slab].clue_bones()[0]).bone.line(), 1.2)
  expect F64(lengths(me)[0].0).is_near(1.2 * F64(before.0), 1.5) and lengths(me)[0].1 == before.1
  me.tab.press("escape")
  expect lengths(me)[0] == before
}
