import ../checks/inspection {
  are_bare_slabs_bare, are_bones_on_slabs, are_clue_bones_placed, are_shells_clear,
  are_shells_on_slabs, has_bone_on_every_slab,
}

test "every slab but Bone Bed's two has a whole shell inside it, clear of the bones" (find: Find) {
  fossil = Fossil(find)
  expect are_bare_slabs_bare(fossil) and are_shells_on_slabs(fossil) and are_shells_clear(fossil)
}

test "every fragment is inside its own slab's outline, and every slab has some" (find: Find) {
  fossil = Fossil(find)
  expect are_bones_on_slabs(fossil) and has_bone_on_every_slab(fossil)
}

test "a bone that grazes an outline midway between two of its corners is on that slab" {
  expect are_bones_on_slabs(Fossil(Find { quarry: :badlands, number: 90_720 }))
  expect are_bones_on_slabs(Fossil(Find { quarry: :fold, number: 89_488 }))
}

test "a slab that has only scraps of small bones still has some" {
  expect has_bone_on_every_slab(Fossil(Find { quarry: :fold, number: 4518 }))
}

fn first_outline(number: Number) -> List<Point> {
  Fossil(Find { quarry: :cliffs, number }).slabs[0].outline
}

test "a find always gives the same fossil, and the next find gives another" {
  expect first_outline(7) == first_outline(7) and first_outline(7) != first_outline(8)
}

fn bone_bed(number: Number) -> Fossil { Fossil(Find { quarry: :bed, number }) }

test "a bare slab has whole clue bones, whose twins are all on slabs with shells" (number: Number) {
  fossil = bone_bed(number)
  expect are_bare_slabs_bare(fossil) and are_clue_bones_placed(fossil)
  expect inspection.are_twins_nearly_true(fossil)
}

test "which slabs are bare, and which bones they carry, varies from find to find" {
  fossils = List.filled_by(60, i => bone_bed(i + 1))
  clues = fossils.flat_map(it => it.slabs.map(slab => slab.clue_bones())).filter(it => it.size > 0)
  expect Set.of(clues).size >= 20 and Set.of(clues.flat_map(it => it)).size == 18
  for slab in 0..5 { expect fossils.any(it => it.slabs[slab].is_bare()) }
}

test "no two quarries share a seed, so no two finds do" {
  expect Set.of(Quarry.all.map(it => it.seed)).size == Quarry.all.size
  expect Quarry.all.all(it => 0 <= it.seed <= 9)
}

test "a bone whose tip is nipped by a jag of a crack is no clue, and nor is its twin" {
  expect are_clue_bones_placed(bone_bed(4570)) and are_clue_bones_placed(bone_bed(6435))
}
