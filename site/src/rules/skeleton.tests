import random
import ./plane { distance }

fn skeleton_for(seed: u16) -> List<Bone> {
  var rng = random.new(seed)
  bones(Species.draw(edit rng))
}

test "the left side mirrors the right" (seed: u16) {
  all = skeleton_for(seed)
  (left, right) = (all.filter(it => it.side == :left), all.filter(it => it.side == :right))
  expect left.size == right.size and left.count(it => it.part == :wing_finger) == 4
  for i, twin in left {
    for j, section in twin.sections {
      other = right[i].sections[j].center
      expect section.center == point(-other.x, other.y)
    }
  }
}

test "each bone of a wing begins where the last one ended" (seed: u16) {
  var joint = point(0.0, 0.0)
  for it in skeleton_for(seed) {
    if it.side != :right { continue }
    if it.part is :shoulder | :upper_arm | :forearm | :hand | :wing_finger {
      expect distance(it.sections[0].center, joint) < 1e-9
      joint = it.sections[it.step_count()].center
    }
  }

  expect 400.0 < joint.x < 750.0
}

test "every section has a place and a thickness" (seed: u16) {
  for it in skeleton_for(seed) {
    expect it.sections.all(section => section.center.is_finite() and 0.0 < section.radius < 12.0)
  }
}
