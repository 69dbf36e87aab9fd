import ./inspection {
  are_bones_on_slabs, are_shells_clear, are_shells_on_slabs, has_bone_on_every_slab,
}

test "every slab has a whole shell inside its outline, clear of the bones" (find: Find) {
  fossil = Fossil(find)
  expect are_shells_on_slabs(fossil) and are_shells_clear(fossil)
}

test "every fragment is inside its own slab's outline, and every slab has some" (find: Find) {
  fossil = Fossil(find)
  expect are_bones_on_slabs(fossil) and has_bone_on_every_slab(fossil)
}

test "a bone that grazes an outline midway between two of its corners is on that slab" {
  expect are_bones_on_slabs(Fossil(Find { quarry: :badlands, number: 90_720 }))
  expect are_bones_on_slabs(Fossil(Find { quarry: :fold, number: 89_488 }))
}

test "a slab that has only scraps of small bones still has some" {
  expect has_bone_on_every_slab(Fossil(Find { quarry: :fold, number: 4518 }))
}

fn first_outline(number: Number) -> List<Point> {
  Fossil(Find { quarry: :cliffs, number }).slabs[0].outline
}

test "a find always gives the same fossil, and the next find gives another" {
  expect first_outline(7) == first_outline(7) and first_outline(7) != first_outline(8)
}
