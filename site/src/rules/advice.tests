import ./bench { Shape }
import ./fossil { Find, Number }
import ./helpers { five_slabs }
import ./strain { Strain }
import ./verdict { Measurement, judge }

fn advice_when_round(lefts: [F64]) -> Advice {
  pairs = List.filled_by(4, i => Measurement { pair: Pair.all[i], left: lefts[i], right: 100.0 })
  advise(five_slabs(), Verdict { group_count: 1, shells: [100], pairs }, none, none)
}

test "the least alike pair is named, and of two that show the same figure, the first" {
  expect advice_when_round([96.0, 100.0, 107.0, 95.0]) == :fine_tune(:hand)
  expect advice_when_round([96.0, 95.4, 96.0, 94.6]) == :fine_tune(:forearm)
  expect advice_when_round([96.6, 97.0, 103.0, 100.0]) == :fly
}

fn bone_bed(number: Number) -> Fossil { Fossil(Find { quarry: :bed, number }) }

fn in_true_shape(fossil: Fossil, groups: List<Int>) -> Verdict {
  judge(fossil, Shape { strains: List.filled(5, Strain {}), groups })
}

test "for a bare slab a join comes first, and then the lowest oval slab that has a twin" (
  number: Number,
  ovals: u8,
  is_whole: Bool,
) {
  fossil = bone_bed(number)
  strains = List.filled_by(5, i => Strain.along(1.0, if (ovals >> i) & 1 == 1 { 1.3 } else { 1.0 }))
  verdict =
    judge(fossil, Shape { strains, groups: List.filled_by(5, i => if is_whole { 0 } else { i }) })
  meeting = Meeting { seam: fossil.seams[0], moving: 0, staying: 1, alignment: :askew }
  for slab, it in fossil.slabs {
    if not it.is_bare() { continue }

    under_twins =
      it.clue_bones().flat_map(clue => fossil.bone(clue.twin()).fragments.map(part => part.slab))
    advice = advise(fossil, verdict, slab, none)
    match under_twins.filter(other => (ovals >> other) & 1 == 1).min() {
      some(lowest) => expect advice == :twin_first(lowest)
      none => expect advice is not :twin_first(_)
    }

    expect advise(fossil, verdict, slab, meeting) == :turn
  }
}

// Slab 3 of Bone Bed 1 has the right wing finger's last three bones. Their twins are 100 mm here.
fn advice_for_fingers(lengths: [F64], groups: List<Int>) -> Advice {
  fossil = bone_bed(1)
  var verdict = in_true_shape(fossil, groups)
  for i, right in lengths {
    verdict.pairs[4 + i] = Measurement { ..verdict.pairs[4 + i], left: 100.0, right }
  }

  verdict.pairs[7].left *= 2.0
  advise(fossil, verdict, 2, none)
}

test "next comes the least alike clue bone, and then what would be said of a round slab" {
  (apart, whole) = ([0, 1, 2, 3, 4].list(), List.filled(5, 0))
  for groups in [apart, whole] {
    expect advice_for_fingers([95.0, 90.0, 105.0], groups) == :pull_along(:finger_3)
    expect advice_for_fingers([95.0, 90.0, 115.0], groups) == :pull_across(:finger_4)
    expect advice_for_fingers([111.0, 89.6, 100.0], groups) == :pull_across(:finger_2)
  }

  expect advice_for_fingers([97.0, 103.0, 100.0], apart) == :place_bare
  expect advice_for_fingers([97.0, 103.0, 100.0], whole) == :fine_tune(:thigh)
  expect advise(bone_bed(1), in_true_shape(bone_bed(1), whole), 2, none) == :fly
}
