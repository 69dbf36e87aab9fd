// What a bare slab shows in place of a roundness: how its clue bones compare with their twins.
import ./clues { PairedBone }
import ./fossil { Fossil }
import ./verdict { Measurement, Verdict }

pub table Fit | text: Str {
  too_long    | "too long"
  too_short   | "too short"
  matched     | "matched"
}

pub data ClueReading { bone: PairedBone, both: Measurement }

pub fn ClueReading.length(self) -> F64 {
  if @bone.side == :left { @both.left } else { @both.right }
}

pub fn ClueReading.twin_length(self) -> F64 {
  if @bone.side == :left { @both.right } else { @both.left }
}

pub fn ClueReading.fit(self) -> Fit {
  claim (result == :matched) == (@both.likeness() >= 97)

  if @both.is_matched() {
    :matched
  } else if @length() > @twin_length() {
    :too_long
  } else {
    :too_short
  }
}

// These are the calipers' own figures, in their order. A slab with a shell has none.
pub fn clue_readings(fossil: Fossil, verdict: Verdict, slab: Int) -> List<ClueReading> {
  bones = fossil.slabs[slab].clue_bones()
  verdict.pairs.filter_map(both => ClueReading {
    bone: try bones.first_where(it => it.pair == both.pair),
    both,
  })
}

// This is the range that pinning.stet searches.
pub proof fn a_match_is_nearly_true(it: ClueReading, true_length: F64) {
  require 10.0 <= true_length <= 1000.0, 1.0 <= it.length() <= 1e4, it.fit() == :matched
  require 0.97 * true_length <= it.twin_length() <= 1.03 * true_length

  claim 0.936 * true_length <= it.length() <= 1.0674 * true_length
}
