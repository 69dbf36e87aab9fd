// What shows how a slab was squeezed: a shell, or else bones whose twins lie beside shells.
import random { Rng }
import ./bone { Bone, Side }
import ./cracks { Cracks }
import ./pairs { Pair }
import ./pinning { pin_down }
import ./plane { Point, point }
import ./quarry { Quarry }
import ./shells { Shell }

// One of the two bones of a pair.
pub data PairedBone { pair: Pair, side: Side }

pub fn PairedBone.twin(self) -> PairedBone {
  PairedBone { pair: @pair, side: if @side == :left { :right } else { :left } }
}

pub fn PairedBone.names(self, bone: Bone) -> Bool { @pair.includes(bone) and bone.side == @side }

// A bare slab's pivot is where a shell could have been.
pub type Clue = shell(Shell) | bones(pivot: Point, bones: List<PairedBone>)

pub fn Clue.pivot(self) -> Point {
  match self {
    :shell(it) => it.center
    :bones(pivot, _) => pivot
  }
}

// Whether these are two or three bones whose lengths give away their slab's stretch.
pub fn are_enough(paired: [PairedBone], bones: [Bone]) -> Bool {
  2 <= paired.size <= 3 and pin_down(lines_of(paired, bones))
}

fn lines_of(paired: [PairedBone], bones: [Bone]) -> List<Point> {
  paired.filter_map(clue => bones.first_where(it => clue.names(it))?.line())
}

// Whether this is the slab's shell as it was laid, or else bones that are clue enough.
spec fn Clue.stands_for(self, shell: Shell, bones: [Bone]) -> Bool {
  match self {
    :shell(it) => identical(it, shell)
    :bones(_, paired) => are_enough(paired, bones)
  }
}

// Each slab's clue, given the shell that was laid on it. It's none if these cracks won't do.
pub fn choose(
  edit rng: Rng,
  quarry: Quarry,
  shells: [Shell],
  bones: [Bone],
  cracks: Cracks,
) -> List<Clue>? {
  claim if result is some(found) {
    found.size == shells.size and every i, it in found {
      it.stands_for(shells[i], bones) and (quarry == :bed or it is :shell(_))
    }
  }

  if quarry.has_bare_slabs() { return with_bare_slabs(edit rng, shells, bones, cracks) }
  shells.map(it => Clue.shell(it))
}

// Takes the shells off two slabs whose bones can stand in for them, if there are two.
fn with_bare_slabs(edit rng: Rng, shells: [Shell], bones: [Bone], cracks: Cracks) -> List<Clue>? {
  claim if result is some(found) {
    found.size == shells.size and every i, it in found { it.stands_for(shells[i], bones) }
  }

  lying = pairs.compared_in(:bed).flat_map(pair => [Side.left, Side.right].map(side => {
    paired = PairedBone { pair, side }
    bone = bones.first_where(it => paired.names(it)) else panic("a bone is missing")
    Lying { paired, line: bone.line(), slabs: slabs_under(bone, cracks) }
  }))

  var choices = List<List<Clue>>()
  for second in 0..shells.size {
    for first in 0..second {
      first_bones = clue_bones(lying, bones, first, second) else continue
      second_bones = clue_bones(lying, bones, second, first) else continue
      var clues = shells.map(it => Clue.shell(it))
      clues[first] = :bones(shells[first].center, first_bones)
      clues[second] = :bones(shells[second].center, second_bones)
      choices.push(clues)
    }
  }

  rng.choice(choices)
}

type Lying { paired: PairedBone, line: Point, slabs: Set<Int> }

// This goes by a bone's edges too, so that one with a crack along its side isn't called whole.
fn slabs_under(bone: Bone, cracks: Cracks) -> Set<Int> {
  Set.of((bone.sections.map(it => it.center) + bone.edge()).map(it => cracks.slab_at(it)))
}

// Three bones of this slab that pin its stretch down, or two if it has only two that can be used.
fn clue_bones(lying: [Lying], bones: [Bone], slab: Int, other_bare: Int) -> List<PairedBone>? {
  claim if result is some(paired) { are_enough(paired, bones) }

  usable = lying.filter(
    it => it.slabs.size == 1
      and it.slabs.has(slab)
      and lying.all(
        twin => twin.paired != it.paired.twin()
          or not (twin.slabs.has(slab) or twin.slabs.has(other_bare))
      )
  )

  if usable.size < 2 { return none }
  tried: List<List<Lying>> = if usable.size == 2 {
    [usable]
  } else {
    triples(usable).filter(is_fair).sorted_by(it => -variety(it))
  }

  tried.map(group => group.map(it => it.paired)).first_where(it => are_enough(it, bones))
}

fn triples(bones: [Lying]) -> List<List<Lying>> {
  var all = List<List<Lying>>()
  for a in 0..bones.size {
    for b in a + 1..bones.size {
      for c in b + 1..bones.size { all.push([bones[a], bones[b], bones[c]]) }
    }
  }

  all
}

// A third bone that lies nearly along another can rule out a false match, and still leave one so
// nearly right that the advice leads there. So three need to be well spread, unless two would do.
fn is_fair(three: [Lying]) -> Bool {
  variety(three) >= 300
    or [(0, 1), (0, 2), (1, 2)].any(((a, b)) => pin_down([three[a].line, three[b].line]))
}

// How differently three bones point, from 0 to 650. It's rounded, so that a tie is a tie on every
// machine.
fn variety(three: [Lying]) -> Int {
  (a, b, c) = (three[0].line, three[1].line, three[2].line)
  (1000.0 * (a.cross(b) * b.cross(c) * c.cross(a)).abs()).round().to_int_clamped(0, 1000)
}
