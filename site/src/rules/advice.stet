// The one sentence that tells the player what to do next.
import ./fossil { Fossil }
import ./joining { Meeting }
import ./pairs { Pair }
import ./verdict { Verdict, least_alike }
import ./wording

pub type Advice =
  | pick
  | pick_another
  | stretch
  | place
  | by_eye
  | turn
  | let_go
  | mend_shells
  | fine_tune(Pair)
  | check_by_eye
  | fly

// A phone has room for two lines of about 50 letters.
pub fn Advice.text(self, fossil: Fossil) -> Text {
  match self {
    :pick => "Every shell here was once perfectly round. Pick a slab to unsquash it."
    :pick_another => "Pick another slab."
    :stretch =>
      "Pull the blue ring outward, across the shell's narrow width, until the shell is round."
    :place => "That's round! Turn the slab by its knob, and drag it until the paint marks meet."
    :by_eye => "Stretch by the ring, turn by the knob, and drag each slab against its neighbor."
    :turn => "These edges belong together. Turn the slab to line them up, then bring them close."
    :let_go => "They fit. Let go to join them."
    :mend_shells => "It's in one piece! Make the last shells round, or see how it flies as it is."
    :fine_tune(pair) => {
      slabs = wording.slabs(fossil.slabs_of(pair))
      "The shells look round, but {pair.phrase} doesn't match yet. Fine-tune {slabs}."
    }
    :check_by_eye =>
      "It's in one piece! When the shells look round and the wings match, let it fly."
    :fly => "Restored! After 150 million years, it's ready to fly."
  }
}

pub fn advise(verdict: Verdict, has_guides: Bool, chosen: Int?, meeting: Meeting?) -> Advice {
  claim if result == :fly { verdict.is_accepted() }

  // Without guides, the advice never gives away which shells are round.
  claim has_guides or result is :pick | :by_eye | :turn | :let_go | :check_by_eye

  if meeting is some(it) {
    return if it.is_lined_up { :let_go } else { :turn }
  }

  if not has_guides {
    return if verdict.is_whole() { :check_by_eye } else if chosen is none { :pick } else { :by_eye }
  }

  if verdict.is_whole() {
    if not verdict.oval_slabs().is_empty() { return :mend_shells }
    return if least_alike(verdict.pairs) is some(it) { :fine_tune(it.pair) } else { :fly }
  }

  slab = chosen else return if verdict.round_count() == 0 { :pick } else { :pick_another }
  if verdict.is_oval(slab) { :stretch } else { :place }
}
