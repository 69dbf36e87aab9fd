// Whether a restoration is accepted.
import ./bench { Bench, Shape }
import ./bone { Part, Side }
import ./fossil { Fossil }
import ./fragments { BrokenBone }
import ./plane { Point, point }
import ./strain { Strain }

// Likenesses are whole percentages, so the figure that's shown is the figure that's judged.
pub type Percent = Int where 0 <= it <= 100

pub const round_enough = 95
pub const alike_enough = 97

// The bones that are compared between the two wings.
pub table Pair | title: Str    | part: Part {
  upper_arm    | "Upper arm"   | :upper_arm
  forearm      | "Forearm"     | :forearm
  hand         | "Hand"        | :hand
  wing_finger  | "Wing finger" | :wing_finger
}

pub data Measurement { pair: Pair, left: F64, right: F64 }

pub fn Measurement.likeness(self) -> Percent { percent(min(@left, @right) / max(@left, @right)) }

pub data Verdict { group_count: Int, shells: List<Percent>, wings: List<Measurement> }

pub fn Verdict.is_whole(self) -> Bool { @group_count == 1 }
pub fn Verdict.round_count(self) -> Int { @shells.count(it => it >= round_enough) }
pub fn Verdict.matched_count(self) -> Int { @wings.count(it => it.likeness() >= alike_enough) }

pub fn Verdict.is_accepted(self) -> Bool {
  claim result
    == (@group_count == 1
      and (every shell in @shells { shell >= 95 })
      and (every bones in @wings { bones.likeness() >= 97 }))

  @is_whole() and @round_count() == @shells.size and @matched_count() == @wings.size
}

pub fn Verdict.oval_slabs(self) -> List<Int> {
  List.filled_by(@shells.size, slab => slab).filter(slab => @shells[slab] < round_enough)
}

pub fn Verdict.unmatched_pairs(self) -> List<Pair> {
  @wings.filter(it => it.likeness() < alike_enough).map(it => it.pair)
}

// The average roundness of the shells, rounded down.
pub fn Verdict.accuracy(self) -> Int { @shells.sum() / max(@shells.size, 1) }

fn percent(share: F64) -> Percent { (100.0 * share).round().to_int_clamped(0, 100) }

pub fn roundness(strain: Strain) -> Percent { percent(strain.roundness()) }

pub fn judge(fossil: Fossil, shape: Shape) -> Verdict {
  claim result.shells.size == shape.strains.size and result.wings.size == 4

  Verdict {
    group_count: Set.of(shape.groups).size,
    shells: shape.strains.map(it => roundness(it)),
    wings: Pair.all.map(pair => Measurement {
      pair,
      left: length_of(fossil, shape.strains, pair.part, :left),
      right: length_of(fossil, shape.strains, pair.part, :right),
    }),
  }
}

// Two benches that differ only in where their slabs lie and which way they face are judged alike.
pub proof fn facing_does_not_matter(fossil: Fossil, a: Bench, b: Bench) {
  require a.pieces.size == b.pieces.size
  require every i, it in a.pieces {
    it.group == b.pieces[i].group and identical(it.pose.strain, b.pieces[i].pose.strain)
  }

  claim identical(judge(fossil, a.shape()), judge(fossil, b.shape()))
}

fn length_of(fossil: Fossil, strains: [Strain], part: Part, side: Side) -> F64 {
  var length = 0.0
  for it in fossil.bones {
    if it.bone.part == part and it.bone.side == side { length += restored(it, strains).length() }
  }

  length
}

// From one end of a bone to the other, once its stretched fragments are put end to end.
pub fn restored(bone: BrokenBone, strains: [Strain]) -> Point {
  var span = point(0.0, 0.0)
  for it in bone.fragments { span += strains[it.slab].matrix().apply(bone.span(it)) }

  span
}
