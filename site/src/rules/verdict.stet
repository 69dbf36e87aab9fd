// Whether a restoration is accepted.
import ./bench { Bench, Shape }
import ./bone { Part, Side }
import ./fossil { Fossil }
import ./fragments { BrokenBone }
import ./pairs { Pair }
import ./plane { Point, point }
import ./heading
import ./pose { Pose }
import ./strain { Strain }

// Likenesses are whole percentages, so the figure that's shown is the figure that's judged.
pub type Percent = Int where 0 <= it <= 100

pub const round_enough = 95
pub const alike_enough = 97

pub data Measurement { pair: Pair, left: F64, right: F64 }

pub fn Measurement.likeness(self) -> Percent {
  claim if 1.0 <= @left <= @right <= 1e6 {
    (F64(result) - 100.0 * (@left / @right)).abs() <= 0.500001
  }

  claim if 1.0 <= @right <= @left <= 1e6 {
    (F64(result) - 100.0 * (@right / @left)).abs() <= 0.500001
  }

  percent(min(@left, @right) / max(@left, @right))
}

pub fn Measurement.is_matched(self) -> Bool { @likeness() >= alike_enough }

// The unmatched pair with the lowest figure. A tie goes to the first.
pub fn least_alike(pairs: [Measurement]) -> Measurement? {
  claim (result is none) == every it in pairs { it.likeness() >= 97 }
  claim if result is some(worst) {
    any at, it in pairs {
      identical(it, worst)
        and (every other in pairs { other.likeness() >= it.likeness() })
        and (every other in pairs[..at] { other.likeness() > it.likeness() })
    }
  }

  worst = try pairs.min_by(it => it.likeness())
  if worst.is_matched() { none } else { worst }
}

// `shells` has each slab's roundness. A bare slab has none, so nothing that reads this can tell it.
pub data Verdict { group_count: Int, shells: List<Percent?>, pairs: List<Measurement> }

pub fn Verdict.is_whole(self) -> Bool { @group_count == 1 }
pub fn Verdict.shell_count(self) -> Int { @shells.count(it => it is not none) }
pub fn Verdict.round_count(self) -> Int { @shell_count() - @oval_slabs().size }
pub fn Verdict.is_oval(self, slab: Int) -> Bool { @shells[slab] is some(it) and it < round_enough }
pub fn Verdict.matched_count(self) -> Int { @pairs.count(it => it.is_matched()) }

pub fn Verdict.is_accepted(self) -> Bool {
  claim result
    == (@group_count == 1
      and (every shell in @shells {
        if shell is some(it) { it >= 95 }
      })
      and (every bones in @pairs { bones.likeness() >= 97 }))

  @is_whole() and @oval_slabs().is_empty() and @matched_count() == @pairs.size
}

pub fn Verdict.oval_slabs(self) -> List<Int> {
  List.filled_by(@shells.size, slab => slab).filter(slab => @is_oval(slab))
}

pub fn Verdict.unmatched_pairs(self) -> List<Pair> {
  @pairs.filter(it => not it.is_matched()).map(it => it.pair)
}

// The average roundness of the shells, rounded down.
pub fn Verdict.accuracy(self) -> Int { @shells.filter_map(it => it).sum() / max(@shell_count(), 1) }

fn percent(share: F64) -> Percent {
  claim if 0.0 <= share <= 1.001 { (F64(result) - 100.0 * share).abs() <= 0.500001 }

  (100.0 * share).round().to_int_clamped(0, 100)
}

pub fn roundness(strain: Strain) -> Percent {
  claim (F64(result) - 100.0 * strain.roundness()).abs() <= 0.500001

  percent(strain.roundness())
}

pub fn judge(fossil: Fossil, shape: Shape) -> Verdict {
  claim result.shells.size == shape.strains.size

  claim result.group_count == count_groups(shape.groups)
  claim result.is_whole()
    == (shape.groups.size > 0 and every group in shape.groups { group == shape.groups[0] })
  claim every slab, strain in shape.strains {
    result.shells[slab] == if fossil.slabs[slab].is_bare() { none } else { some(roundness(strain)) }
  }

  claim result.pairs.map(it => it.pair)
    == if fossil.find.quarry == :bed {
      [
        Pair.upper_arm,
        :forearm,
        :hand,
        :finger_1,
        :finger_2,
        :finger_3,
        :finger_4,
        :thigh,
        :shin,
      ].list()
    } else {
      [Pair.upper_arm, :forearm, :hand, :wing_finger].list()
    }

  claim every i, part in [Part.upper_arm, Part.forearm, Part.hand, Part.wing_finger] {
    result.pairs[i].pair.part == part
  }

  claim every it in result.pairs {
    identical(it.left, length_of(fossil, shape.strains, it.pair, :left))
      and identical(it.right, length_of(fossil, shape.strains, it.pair, :right))
  }

  Verdict {
    group_count: count_groups(shape.groups),
    shells: List.filled_by(shape.strains.size, slab => {
      if fossil.slabs[slab].is_bare() { none } else { some(roundness(shape.strains[slab])) }
    }),
    pairs: pairs.compared_in(fossil.find.quarry).map(pair => Measurement {
      pair,
      left: length_of(fossil, shape.strains, pair, :left),
      right: length_of(fossil, shape.strains, pair, :right),
    }),
  }
}

// Each group is counted once, at its first slab.
fn count_groups(groups: [Int]) -> Int {
  claim result == range_list(0, groups.size).count(slab => not groups[..slab].has(groups[slab]))
  claim (result == 1) == (groups.size > 0 and every group in groups { group == groups[0] })

  var count = 0
  for slab, group in groups {
    invariant (count == 0) == (slab == 0)

    if not groups[..slab].has(group) { count += 1 }
  }

  count
}

// The whole rule, from the bench to the stamp.
pub proof fn what_is_accepted(fossil: Fossil, bench: Bench) {
  require bench.pieces.size == fossil.slabs.size

  claim if judge(fossil, bench.shape()) returns verdict {
    verdict.is_whole() == bench.is_in_one_piece()
      and (every slab, it in bench.pieces {
        verdict.shells[slab]
          == if fossil.slabs[slab].is_bare() { none } else { some(roundness(it.pose.strain)) }
      })
      and verdict.is_accepted()
        == (bench.is_in_one_piece()
          and (every slab, it in bench.pieces {
            fossil.slabs[slab].is_bare() or roundness(it.pose.strain) >= 95
          })
          and (every bones in verdict.pairs { bones.likeness() >= 97 }))
  }
}

// No slab passes as round while it's 3% too long or too short in any direction. These lengths are
// squared.
pub proof fn round_is_nearly_true(pose: Pose, line: Point) {
  require plane.is_unit(line), roundness(pose.strain) >= 95

  claim 0.97 * 0.97 <= pose.matrix().apply(line).length_squared() <= 1.03 * 1.03

  prove pose.strain.roundness() >= 0.9449
  prove pose.strain.matrix().spread() <= 2.0033

  plane.turning_keeps_the_spread(heading.rotation(pose.heading), pose.strain.matrix())
  plane.lengths_are_limited(pose.matrix(), line)
}

// Two benches that differ only in where their slabs lie and which way they face are judged alike.
pub proof fn facing_does_not_matter(fossil: Fossil, a: Bench, b: Bench) {
  require a.pieces.size == b.pieces.size
  require every i, it in a.pieces {
    it.group == b.pieces[i].group and identical(it.pose.strain, b.pieces[i].pose.strain)
  }

  claim identical(judge(fossil, a.shape()), judge(fossil, b.shape()))
}

fn length_of(fossil: Fossil, strains: [Strain], pair: Pair, side: Side) -> F64 {
  var length = 0.0
  for it in fossil.bones {
    if pair.includes(it.bone) and it.bone.side == side { length += restored(it, strains).length() }
  }

  length
}

// From one end of a bone to the other, once its stretched fragments are put end to end.
pub fn restored(bone: BrokenBone, strains: [Strain]) -> Point {
  var span = point(0.0, 0.0)
  for it in bone.fragments { span += strains[it.slab].matrix().apply(bone.span(it)) }

  span
}
