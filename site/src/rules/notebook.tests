import ./fossil { Number }
import ./heading
import ./pose { Pose }
import ./strain { Strain }

fn dig(number: Number, facing: heading.Heading = 0) -> Dig {
  Dig {
    find: Find { quarry: :lagoon, number },
    bench: Bench.loose(List.filled(3, Pose { heading: facing })),
  }
}

test "the twelve fossils that were worked on last are kept, each at its latest" {
  var notebook = Notebook {}
  for number in 1..=12 { notebook.keep(dig(number)) }
  notebook.keep(dig(1, facing: 50))
  notebook.keep(dig(13))
  expect notebook.digs.map(it => Int(it.find.number)) == [3, 4, 5, 6, 7, 8, 9, 10, 11, 12, 1, 13]
  expect notebook.bench_for(dig(1).find) == dig(1, facing: 50).bench
  expect notebook.bench_for(dig(2).find) is none
}

test "a visit makes a fossil the latest, and saves its bench only if there's none" {
  var notebook = Notebook { digs: [dig(1, facing: 50), dig(2)] }
  notebook.revisit(dig(1))
  notebook.revisit(dig(3, facing: 70))
  expect notebook.digs == [dig(2), dig(1, facing: 50), dig(3, facing: 70)]
}

test "saved text is refused if it has the wrong number of slabs, or an impossible stretch" {
  text = json.encode(Notebook { digs: [dig(1)] })
  expect json.try_decode<Notebook>(text) == Notebook { digs: [dig(1)] }
  expect json.try_decode<Notebook>(text.replace("lagoon", "cliffs")) is none
  expect json.try_decode<Notebook>(text.replace(`"upright":0`, `"upright":9`)) is none
}

test "a slab that was saved at 2.5 times its length opens at twice, and nothing else is lost" {
  text = json.encode(Notebook { digs: [dig(1), dig(2)] })
    .replace(`"upright":0`, `"upright":0.75`)
    .replace(`"slanted":0`, `"slanted":-0.75`)
  opened = json.try_decode<Notebook>(text) else panic("it was refused")
  strain = opened.digs[1].bench.pose(0).strain
  expect opened.digs.size == 2 and strain.roundness().is_near(0.25, 1e-9)
  expect strain.upright > 0.0 and strain.slanted == -strain.upright
}

test "any strain is saved exactly, even one at the limit" (angle: u8, tenths: u8) {
  strain = Strain.along(F64(angle), F64(tenths) / 10.0)
  saved = Notebook { digs: [Dig { ..dig(1), bench: Bench.loose(List.filled(3, Pose { strain })) }] }
  expect json.try_decode<Notebook>(json.encode(saved)) == saved
}

test "each accepted fossil is counted once, at its best, under its own quarry" {
  var notebook = Notebook {}
  for (number, roundness) in [(1, 98), (1, 96), (2, 97), (3, 60)] {
    verdict = Verdict { group_count: 1, shells: [roundness], wings: [] }
    notebook.note_flight(dig(number).find, verdict)
  }

  expect notebook.tally(:lagoon) == Tally { count: 2, best: 98 } and notebook.tally(:cliffs) is none
}
