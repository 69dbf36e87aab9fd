import ./verdict { Measurement }

fn advice_when_round(lefts: [F64]) -> Advice {
  pairs = List.filled_by(4, i => Measurement { pair: Pair.all[i], left: lefts[i], right: 100.0 })
  advise(Verdict { group_count: 1, shells: [100], pairs }, true, none, none)
}

test "the least alike pair is named, and of two that show the same figure, the first" {
  expect advice_when_round([96.0, 100.0, 107.0, 95.0]) == :fine_tune(:hand)
  expect advice_when_round([96.0, 95.4, 96.0, 94.6]) == :fine_tune(:forearm)
  expect advice_when_round([96.6, 97.0, 103.0, 100.0]) == :fly
}
