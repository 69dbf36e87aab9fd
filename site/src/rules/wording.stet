// Phrases that the advice and the report share.

// The player counts slabs from 1.
pub fn slabs(numbers: [Int]) -> Text {
  var earlier = numbers.map(slab => "{slab + 1}")
  last = earlier.pop() else panic("there's no slab to name")
  if earlier.is_empty() { "slab {last}" } else { "slabs {earlier.join(", ")} and {last}" }
}

test slabs {
  [4]       => "slab 5"
  [0, 1]    => "slabs 1 and 2"
  [0, 2, 8] => "slabs 1, 3 and 9"
}
