// Which sound a move deserves.
import ./verdict { Verdict }

pub type Cue = joined | rounded | restored

pub fn cue(before: Verdict, after: Verdict, has_guides: Bool) -> Cue? {
  // Without guides, a sound never gives away how round a shell is.
  claim has_guides or result is none | some(:joined)

  if has_guides and after.is_accepted() and not before.is_accepted() { return :restored }
  if after.group_count < before.group_count { return :joined }
  if has_guides and after.round_count() > before.round_count() { return :rounded }
  none
}

test "a move sounds only when it achieves something" {
  apart = Verdict { group_count: 2, shells: [60, 99], pairs: [] }
  round = Verdict { ..apart, shells: [99, 99] }
  expect cue(apart, round, true) == some(Cue.rounded) and cue(round, apart, true) is none
  expect cue(apart, Verdict { ..apart, group_count: 1 }, true) == some(Cue.joined)
  expect cue(round, Verdict { ..round, group_count: 1 }, true) == some(Cue.restored)
}
