// The one sentence that tells the player what to do next.
import ./fossil { Fossil }
import ./joining { Meeting }
import ./pairs { Pair }
import ./readings { clue_readings }
import ./verdict { Verdict, least_alike }
import ./wording

pub type Advice =
  | pick
  | pick_another
  | stretch
  | place
  | twin_first(slab: Int)
  | pull_along(Pair)
  | pull_across(Pair)
  | place_bare
  | by_eye
  | turn
  | let_go
  | mend_shells
  | fine_tune(Pair)
  | check_by_eye
  | fly

// A phone has room for two lines of about 50 letters.
pub fn Advice.text(self, fossil: Fossil) -> Text {
  match self {
    :pick => "Every shell here was once perfectly round. Pick a slab to unsquash it."
    :pick_another => "Pick another slab."
    :stretch =>
      "Pull the blue ring outward, across the shell's narrow width, until the shell is round."
    :place => "That's round! Turn the slab by its knob, and drag it until the paint marks meet."
    :twin_first(slab) =>
      "Do slab {slab + 1} first. It carries a twin of a bone here, and its shell isn't round yet."
    :pull_along(pair) => "Pull the blue ring outward along {pair.phrase}, which is too short."
    :pull_across(pair) => "Pull the blue ring outward across {pair.phrase}, which is too long."
    :place_bare =>
      "The bones match! Turn the slab by its knob, and drag it until the paint marks meet."
    :by_eye => "Stretch by the ring, turn by the knob, and drag each slab against its neighbor."
    :turn => "These edges belong together. Turn the slab to line them up, then bring them close."
    :let_go => "They fit. Let go to join them."
    :mend_shells => "It's in one piece! Make the last shells round, or see how it flies as it is."
    :fine_tune(pair) => {
      slabs = wording.slabs(fossil.slabs_of(pair))
      "The shells look round, but {pair.phrase} doesn't match yet. Fine-tune {slabs}."
    }
    :check_by_eye =>
      "It's in one piece! When the shells look round and the wings match, let it fly."
    :fly => "Restored! After 150 million years, it's ready to fly."
  }
}

pub fn advise(fossil: Fossil, verdict: Verdict, chosen: Int?, meeting: Meeting?) -> Advice {
  claim if result == :fly { verdict.is_accepted() }

  // Without guides, the advice never gives away which shells are round.
  claim fossil.find.quarry.has_guides or result is :pick | :by_eye | :turn | :let_go | :check_by_eye

  if meeting is some(it) {
    return if it.is_lined_up() { :let_go } else { :turn }
  }

  if not fossil.find.quarry.has_guides {
    return if verdict.is_whole() { :check_by_eye } else if chosen is none { :pick } else { :by_eye }
  }

  if chosen is some(slab) and about_clue_bones(fossil, verdict, slab) is some(it) { return it }
  if verdict.is_whole() {
    if not verdict.oval_slabs().is_empty() { return :mend_shells }
    return if least_alike(verdict.pairs) is some(it) { :fine_tune(it.pair) } else { :fly }
  }

  slab = chosen else return if verdict.round_count() == 0 { :pick } else { :pick_another }
  if fossil.slabs[slab].is_bare() { return :place_bare }
  if verdict.is_oval(slab) { :stretch } else { :place }
}

// A twin's length means nothing until its slab is round, so that comes first.
fn about_clue_bones(fossil: Fossil, verdict: Verdict, slab: Int) -> Advice? {
  readings = clue_readings(fossil, verdict, slab)
  waiting = verdict.oval_slabs()
    .first_where(oval => readings.any(it => fossil.bone(it.bone.twin()).touches(oval)))
  if waiting is some(oval) { return :twin_first(oval) }

  worst = try least_alike(readings.map(it => it.both))
  is_short = readings.any(it => it.bone.pair == worst.pair and it.fit() == :too_short)
  if is_short { :pull_along(worst.pair) } else { :pull_across(worst.pair) }
}
