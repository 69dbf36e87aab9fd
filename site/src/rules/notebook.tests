import ./fossil { Number }
import ./heading
import ./pose { Pose }
import ./strain { Strain }

fn dig(number: Number, facing: heading.Heading = 0) -> Dig {
  Dig {
    find: Find { quarry: :lagoon, number },
    bench: Bench.loose(List.filled(3, Pose { heading: facing })),
  }
}

fn numbers(notebook: Notebook) -> List<Int> { notebook.digs.map(it => Int(it.find.number)) }

test "the twelve fossils that were worked on last are kept, each at its latest" {
  var notebook = Notebook {}
  for number in 1..=12 { notebook.keep(dig(number), Visits {}) }
  notebook.keep(dig(1, facing: 50), Visits {})
  notebook.keep(dig(13), Visits {})
  expect numbers(notebook) == [3, 4, 5, 6, 7, 8, 9, 10, 11, 12, 1, 13]
  expect notebook.bench_for(dig(1).find) == dig(1, facing: 50).bench
  expect notebook.bench_for(dig(2).find) is none
}

type Few = Int where 1 <= it <= 16
type Step = look(Few) | move(Few, heading.Heading)

test "the notebook keeps the twelve worked-on fossils that were open last" (steps: List<Step>) {
  var notebook = Notebook {}, visits = Visits {}
  var opened = List<Int>(), work = Map<Int, heading.Heading>()
  for step in List.filled_by(11, i => Step.move(i + 1, 0)) + steps {
    number = match step {
      :look(it) | :move(it, _) => it
    }

    visits.note(dig(number).find, notebook)
    opened = opened.filter(it => it != number) + [number]
    if step is :move(_, facing) {
      notebook.keep(dig(number, facing: facing), visits)
      work[number] = facing
      oldest = opened.first_where(it => work.has(it)) else panic("one has just been worked on")
      if work.size == 13 { _ = work.swap_remove(oldest) }
    }

    expect numbers(notebook).sorted() == work.keys().sorted()
    for kept, facing in work {
      expect notebook.bench_for(dig(kept).find) == dig(kept, facing: facing).bench
    }

    expect visits.finds.last() == dig(number).find and visits.finds.size <= 13
  }
}

fn as_it_arrives(number: Number, aspect: F64) -> Dig {
  Dig { ..dig(number), bench: unpacking.unpack(Fossil(dig(number).find), aspect) }
}

test "the fossils that an older save only looked at take none of the twelve places" {
  looked_at = List.filled_by(
    11,
    i => as_it_arrives(101 + i, if i < 5 { unpacking.wide_aspect } else { unpacking.tall_aspect }),
  )
  var notebook = Notebook { digs: [dig(1)] + looked_at }
  for number in 2..=12 { notebook.keep(dig(number), Visits {}) }
  expect numbers(notebook) == [1, 2, 3, 4, 5, 6, 7, 8, 9, 10, 11, 12]
}

test "a fossil that's moved back to how it arrived is still worked on" {
  var notebook = Notebook {}
  notebook.keep(dig(1), Visits {})
  notebook.keep(as_it_arrives(2, unpacking.wide_aspect), Visits {})
  for number in 3..=13 { notebook.keep(dig(number), Visits {}) }
  expect numbers(notebook) == [2, 3, 4, 5, 6, 7, 8, 9, 10, 11, 12, 13]
}

test "a fossil that's saved again saves over nothing, and pushes out none until a first move" {
  var notebook = Notebook { digs: List.filled_by(12, i => dig(i + 1)) }
  before = copy notebook
  notebook.save_again(dig(1, facing: 50))
  notebook.save_again(dig(13))
  expect notebook.digs == before.digs + [dig(13)]

  notebook.keep(dig(5, facing: 50), Visits {})
  expect notebook.digs.size == 13
  notebook.keep(dig(14), Visits {})
  expect numbers(notebook) == [3, 4, 6, 7, 8, 9, 10, 11, 12, 13, 5, 14]
}

test "saved text is refused if it has the wrong number of slabs, or an impossible stretch" {
  text = json.encode(Notebook { digs: [dig(1)] })
  expect json.try_decode<Notebook>(text) == Notebook { digs: [dig(1)] }
  expect json.try_decode<Notebook>(text.replace("lagoon", "cliffs")) is none
  expect json.try_decode<Notebook>(text.replace(`"upright":0`, `"upright":9`)) is none
}

test "a slab that was saved at 2.5 times its length opens at twice, and nothing else is lost" {
  text = json.encode(Notebook { digs: [dig(1), dig(2)] })
    .replace(`"upright":0`, `"upright":0.75`)
    .replace(`"slanted":0`, `"slanted":-0.75`)
  opened = json.try_decode<Notebook>(text) else panic("it was refused")
  strain = opened.digs[1].bench.pose(0).strain
  expect opened.digs.size == 2 and strain.roundness().is_near(0.25, 1e-9)
  expect strain.upright > 0.0 and strain.slanted == -strain.upright
}

test "any strain is saved exactly, even one at the limit" (angle: u8, tenths: u8) {
  strain = Strain.along(F64(angle), F64(tenths) / 10.0)
  saved = Notebook { digs: [Dig { ..dig(1), bench: Bench.loose(List.filled(3, Pose { strain })) }] }
  expect json.try_decode<Notebook>(json.encode(saved)) == saved
}

test "each accepted fossil is counted once, at its best, under its own quarry" {
  var notebook = Notebook {}
  for (number, roundness) in [(1, 98), (1, 96), (2, 97), (3, 60)] {
    verdict = Verdict { group_count: 1, shells: [roundness], pairs: [] }
    notebook.note_flight(dig(number).find, verdict)
  }

  expect notebook.tally(:lagoon) == Tally { count: 2, best: 98 } and notebook.tally(:cliffs) is none
}

// What the page makes of saved text, and whether it takes that for damaged.
fn opened(text: Str) -> (Notebook, Bool) {
  if read_whole(text) is some(whole) { (whole, false) } else { (salvage(text), true) }
}

fn two_of_each() -> Notebook {
  digs = [dig(1, facing: 50), as_it_arrives(2, unpacking.wide_aspect)]
  Notebook { digs, successes: digs.map(it => Success { find: it.find, accuracy: 97 }) }
}

fn entries(notebook: Notebook) -> List<Text> {
  notebook.digs.map(it => json.encode(it)) + notebook.successes.map(it => json.encode(it))
}

test "damage at any byte of the text loses no other entry, and none goes unreported" {
  set_time_limit(120s)
  (text, before) = (json.encode(two_of_each()), entries(two_of_each()))
  expect opened(text) == (two_of_each(), false)

  junk = each("", "x", "9", `"`, ",", "\{", "\}", "]", "\}\}", "\{\{", "é")
  for at in 0..text.size {
    damaged = text[..at] + junk + text[at + 1..]
    (notebook, is_reported) = opened(damaged)
    after = entries(notebook)
    for it in before { expect after.has(it) or not damaged.contains(it) }
    expect is_reported or after.size == 4
  }
}

test "text that's cut off anywhere keeps the entries before the cut" {
  (text, before) = (json.encode(two_of_each()), entries(two_of_each()))
  for at in 0..text.size {
    (notebook, is_reported) = opened(text[..at])
    expect is_reported and entries(notebook) == before.filter(it => text[..at].contains(it))
  }
}

test "a notebook that's whole is never taken for damaged" (finds: List<Find>, has_digs: Bool) {
  notebook = Notebook {
    digs: if has_digs { two_of_each().digs } else { [] },
    successes: finds.map(find => Success { find, accuracy: 97 }),
  }

  expect read_whole(json.pretty(json.encode(notebook))) == notebook
}

fn friends_animal() -> Restoration {
  Restoration { strains: List.filled(3, Strain {}), facing: 900 }
}

fn replaced(notebook: Notebook, number: Number) -> List<Bench> {
  notebook.dig_for(dig(number).find)?.replaced_work() else []
}

test "replaced work takes none of the twelve places, and is forgotten with its fossil" {
  var notebook = Notebook {}
  for number in 1..=12 { notebook.keep(dig(number), Visits {}) }
  for facing in [10, 0, 20] {
    notebook.adopt(dig(1, facing: facing), friends_animal(), Visits {})
  }

  expect notebook.digs.size == 12
  expect replaced(notebook, 1) == [dig(1).bench, dig(1, facing: 10).bench]
  expect read_whole(json.encode(notebook)) == notebook
    and salvage(json.encode(notebook)) == notebook

  for number in 13..=24 { notebook.keep(dig(number), Visits {}) }
  notebook.keep(dig(1), Visits {})
  expect replaced(notebook, 1).is_empty()
}

test "saved text is refused if replaced work has the wrong number of slabs" {
  text = json.encode(Dig { ..dig(1), replaced: [dig(1, facing: 50).bench] })
  one_slab = json.encode(Bench.loose([Pose {}]))
  expect json.try_decode<Dig>(text) is not none
  expect json.try_decode<Dig>(text.replace(json.encode(dig(1, facing: 50).bench), one_slab)) is none
}

test "work is displaced only by an entry that another move on a friend's animal began" {
  first = Dig { ..dig(1), adoption_id: Moment.checked_from_ms(1) }
  second = Dig { ..dig(1), adoption_id: Moment.checked_from_ms(2) }
  expect first.has_displaced(dig(1)) and second.has_displaced(first)
  expect not first.has_displaced(Dig { ..first, bench: dig(1, facing: 50).bench })
  expect not dig(1).has_displaced(first)
  expect not first.has_displaced(as_it_arrives(1, unpacking.wide_aspect))
  expect json.encode(first).contains(`"borrowed_at":`)
}
