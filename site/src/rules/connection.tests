import ./plane { point }

fn connects_five(pairs: List<(Int, Int)>) -> Bool {
  seams = pairs.map(((first, second)) => Seam {
    first,
    second,
    line: [],
    middle: point(0.0, 0.0),
    length: 1.0,
  })

  connects(seams, 5)
}

test "a chain connects its slabs in any order, but two islands or a stray seam don't" {
  expect connects_five([(1, 2), (2, 3), (3, 4), (0, 4)])
  expect not connects_five([(0, 1), (0, 2), (1, 2), (3, 4)])
  expect not connects_five([(0, 1), (1, 2), (2, 3), (3, 4), (4, 5)])
  expect not connects_five([])
}
