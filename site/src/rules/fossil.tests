import ./polygon { encloses }
import ./shells { gap_to }

test "every slab has a whole shell inside its outline, clear of the bones" (find: Find) {
  fossil = Fossil(find)
  for slab in fossil.slabs {
    for shell in [slab.clue] + slab.small_shells {
      expect encloses(slab.outline, shell.center)
      expect gap_to(slab.outline, shell.center) > shell.radius
      for it in fossil.bones {
        gaps = it.bone.sections.map(s => plane.distance(s.center, shell.center) - s.radius)
        expect gaps.all(gap => gap > shell.radius)
      }
    }
  }
}

test "every fragment is inside its own slab's outline, and every slab has some" (find: Find) {
  fossil = Fossil(find)
  var steps = List.filled(fossil.slabs.size, 0)
  for it in fossil.bones {
    for fragment in it.fragments {
      steps[fragment.slab] += fragment.to - fragment.from
      outline = fossil.slabs[fragment.slab].outline
      for step in [fragment.from, fragment.to - 1] {
        spot = it.bone.middle_of_step(step)

        // An outline cuts the finest corners of its cracks.
        expect encloses(outline, spot) or gap_to(outline, spot) < 4.0
      }
    }
  }

  expect steps.all(count => count >= 20)
}

fn first_outline(number: Number) -> List<Point> {
  Fossil(Find { quarry: :cliffs, number }).slabs[0].outline
}

test "a find always gives the same fossil, and the next find gives another" {
  expect first_outline(7) == first_outline(7) and first_outline(7) != first_outline(8)
}
