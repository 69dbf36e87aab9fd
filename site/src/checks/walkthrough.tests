import ../rules/fossil { Find, Number }
import ../rules/pose { Pose }
import ../rules/strain { Strain }
import ../rules/unpacking
import ../rules/verdict { judge }

fn can_finish(fossil: Fossil, bench: Bench) -> Bool {
  judge(fossil, Walkthrough(fossil, bench).bench.shape()).is_accepted()
}

test "keys alone take a fossil from its arrival to its acceptance" (find: Find, is_tall: Bool) {
  fossil = Fossil(find)
  expect can_finish(
    fossil,
    unpacking.unpack(fossil, if is_tall { unpacking.tall_aspect } else { unpacking.wide_aspect }),
  )
}

test "and they still can after any slabs were pulled to the limit and joined" (
  find: Find,
  angle: u8,
  joins: u8,
) {
  fossil = Fossil(find)
  var bench = Bench.loose(List.filled_by(fossil.slabs.size, slab => Pose {
    strain: Strain.along(F64(angle) + F64(slab), 2.0),
  }))

  var game = Walkthrough { presses: [], bench }
  for seam in fossil.seams[..Int(joins) % (fossil.seams.size + 1)] { game.close(fossil, seam) }
  expect can_finish(fossil, game.bench)
}

fn can_finish_by_clues(number: Number) -> Bool {
  fossil = Fossil(Find { quarry: :bed, number })
  game = Walkthrough.by_the_clues(fossil, unpacking.unpack(fossil, unpacking.wide_aspect))
  judge(fossil, game.bench.shape()).is_accepted()
}

test "keys finish a Bone Bed find with only its shells and bones to go by" (number: Number) {
  expect can_finish_by_clues(number)
}

// These rocks can crack so as to leave three arm bones that nearly match in a false shape.
test "the advice doesn't lead a slab away from its true shape" {
  expect can_finish_by_clues(each(70_907, 15_892))
}
