import ./fossil { Find }
import ./helpers { five_slabs }
import ./naming
import ./unpacking

test "an unstrained animal is balanced, and has its fossil's own measurements" (find: Find) {
  fossil = Fossil(find)
  animal = Creature.original(fossil)
  expect animal.imbalance().abs() < 1e-9 and animal.left.wing.size == 9
  expect distance(animal.pelvis, point(0.0, fossil.species.body_length)) < 1e-6
  expect animal.skull.y.length().is_near(animal.skull.x.length(), 1e-6)
}

test "the animal's wing bones are as long as the calipers say" (find: Find) {
  fossil = Fossil(find)
  shape = unpacking.unpack(fossil, 1.0).shape()
  (animal, measured) = (Creature(fossil, shape.strains), verdict.judge(fossil, shape).wings)
  for i in 0..3 {
    expect distance(animal.left.wing[i + 1], animal.left.wing[i + 2])
      .is_near(measured[i].left, 1e-6)
    expect distance(animal.right.wing[i + 1], animal.right.wing[i + 2])
      .is_near(measured[i].right, 1e-6)
  }
}

test "stretching every slab sideways widens the animal and shortens it, and it's named for that" {
  fossil = five_slabs()
  original = Creature.original(fossil)
  wide = Creature(fossil, List.filled(5, Strain.along(0.0, 1.25)))
  expect wide.wingspan().is_near(1.25 * original.wingspan(), 1e-6)
  expect wide.pelvis.y.is_near(0.8 * original.pelvis.y, 1e-6)
  expect naming.epithet(wide, original, false) == :longipennis

  narrow = Creature(fossil, List.filled(5, Strain.along(0.0, 0.8)))
  expect naming.epithet(narrow, original, false) == :brevipennis

  // A wing's finger slopes down and outward, so this lengthens the right one.
  skewed = Creature(fossil, List.filled(5, Strain.along(0.785, 1.4)))
  expect skewed.imbalance() > 0.08 and naming.epithet(skewed, original, false) == :claudicans
}
