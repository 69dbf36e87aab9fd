// A bone breaks wherever a crack crosses it.
import ./bone { Bone }
import ./cracks { Cracks }
import ./plane { Point }

// The steps of a bone from `from` up to, but not including, `to`.
pub data Fragment { slab: Int, from: Int, to: Int }

pub spec fn Fragment.holds(self, step: Int) -> Bool { @from <= step < @to }

pub type BrokenBone { pub readonly bone: Bone, pub readonly fragments: List<Fragment> }
  // No bit of a bone is lost, and none is on two slabs.
  claim every step in 0..@bone.step_count() { @fragments.count(it => it.holds(step)) == 1 }
  claim every it in @fragments { 0 <= it.from < it.to <= @bone.step_count() }

pub fn BrokenBone.new(take bone: Bone, cracks: Cracks) -> BrokenBone {
  claim identical(result.bone, bone)
  claim every it in result.fragments { 0 <= it.slab < cracks.slab_count() }

  // Each bit of the bone goes with the slab that it lay in.
  claim every it in result.fragments {
    every step in it.from..it.to { it.slab == cracks.slab_at(bone.middle_of_step(step)) }
  }

  owners = List.filled_by(bone.step_count(), step => cracks.slab_at(bone.middle_of_step(step)))
  BrokenBone { bone, fragments: runs(owners) }
}

// Groups neighboring steps that have the same owner.
fn runs(owners: [Int]) -> List<Fragment> {
  claim every step in 0..owners.size { result.count(it => it.holds(step)) == 1 }
  claim every it in result {
    0 <= it.from < it.to <= owners.size and it.slab == owners[it.from]
  }

  claim every it in result {
    every step in it.from..it.to { owners[step] == it.slab }
  }

  var fragments = List<Fragment>(), from = 0
  for step, slab in owners {
    invariant from <= step and (step < owners.size or from == step)
    invariant every other in 0..owners.size {
      fragments.count(it => it.holds(other)) == if other < from { 1 } else { 0 }
    }

    if step + 1 == owners.size or owners[step + 1] != slab {
      fragments.push(Fragment { slab, from, to: step + 1 })
      from = step + 1
    }
  }

  fragments
}

pub fn BrokenBone.touches(self, slab: Int) -> Bool { @fragments.any(it => it.slab == slab) }

// From one end of a fragment to the other, in the true fossil.
pub fn BrokenBone.span(self, fragment: Fragment) -> Point {
  @bone.sections[fragment.to].center - @bone.sections[fragment.from].center
}

test "a bone that leaves a slab and comes back has two fragments there" {
  expect runs([2, 2, 0, 2]).map(it => (it.slab, it.from, it.to))
    == [(2, 0, 2), (0, 2, 3), (2, 3, 4)]
  expect runs([]).is_empty()
}
