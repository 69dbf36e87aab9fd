// A fossil in its true shape, and how it broke. Nothing here changes while it's being restored.
import random { Rng }
import ./bone { Bone }
import ./breaking { break_rock }
import ./chance { Stream }
import ./clues { Clue, PairedBone }
import ./connection { holds_together }
import ./cracks { Cracks, Seam }
import ./fragments { BrokenBone }
import ./pairs { Pair }
import ./plane { Point }
import ./quarry { Quarry }
import ./shells { Shell, full_shell_radius }
import ./skeleton
import ./species { Species }

pub type Number = Int where 1 <= it <= 99_999

// The same find always gives the same fossil, so it can be saved or shared. chance.stet says what
// that forbids.
pub data Find { quarry: Quarry, number: Number }

// No two finds have the same seed.
pub fn Find.seed(self) -> Int { @number * 10 + @quarry.seed }

pub fn Find.rng(self, stream: Stream) -> Rng { random.stream(@seed(), stream.number) }

// A slab turns and stretches about its clue's pivot.
pub data Slab { outline: List<Point>, clue: Clue, small_shells: List<Shell> }

pub fn Slab.pivot(self) -> Point { @clue.pivot() }
pub fn Slab.is_bare(self) -> Bool { @clue is :bones(_, _) }

pub fn Slab.shells(self) -> List<Shell> {
  if @clue is :shell(it) { [it] + @small_shells } else { @small_shells }
}

pub fn Slab.clue_bones(self) -> List<PairedBone> {
  if @clue is :bones(_, bones) { bones } else { [] }
}

pub type Fossil {
  pub readonly find: Find,
  pub readonly species: Species,
  pub readonly slabs: List<Slab>,
  pub readonly seams: List<Seam>,
  pub readonly bones: List<BrokenBone>,
  cracks: Cracks,
}
  claim @slabs.size == @find.quarry.slab_count
  // Every slab that isn't bare has a full-sized shell, and no crack runs through it.
  claim every i, slab in @slabs {
    if slab.clue is :shell(it) { it.radius == full_shell_radius and it.lies_on(i, @cracks) }
  }
  // Only Bone Bed has bare slabs.
  claim @find.quarry == :bed or every slab in @slabs { not slab.is_bare() }
  // Joining along the seams can make it one piece.
  claim holds_together(@seams, @slabs.size)
  // Every fragment is on one of these slabs.
  claim every bone in @bones {
    every it in bone.fragments { 0 <= it.slab < @slabs.size }
  }

pub fn Fossil.new(find: Find) -> Fossil {
  claim result.find == find
  claim terminates

  // No bone of the skeleton is left out.
  claim identical(result.bones.map(it => it.bone), skeleton.bones(result.species))

  // A bare slab's bones are clue enough.
  claim every slab in result.slabs {
    if slab.clue is :bones(_, paired) { clues.are_enough(paired, skeleton.bones(result.species)) }
  }

  var rng = find.rng(:fossil)
  species = Species.draw(edit rng)
  bones = skeleton.bones(species)
  landmarks = bone.landmarks(bones)
  (cracks, found) = break_rock(edit rng, bones, landmarks, find.quarry)

  var slabs = List<Slab>()
  for i, clue in found {
    outline = cracks.outline(i)
    small_shells: List<Shell> = if clue is :shell(it) {
      shells.strew(edit rng, it, outline, landmarks)
    } else {
      []
    }

    slabs.push(Slab { outline, clue, small_shells })
  }

  broken = bones.map(bone => BrokenBone(bone, cracks))
  Fossil { find, species, slabs, seams: cracks.seams(), bones: broken, cracks }
}

pub fn Fossil.slab_at(self, spot: Point) -> Int { @cracks.slab_at(spot) }

pub fn Fossil.bone(self, paired: PairedBone) -> read BrokenBone {
  @bones.first_where(it => paired.names(it.bone)) else panic("a bone is missing")
}

// The slabs that carry any of a pair, on either side, in rising order.
pub fn Fossil.slabs_of(self, pair: Pair) -> List<Int> {
  claim every slab in 0..@slabs.size {
    result.has(slab) == any it in @bones { pair.includes(it.bone) and it.touches(slab) }
  }

  claim every i in 1..result.size { result[i - 1] < result[i] }

  bones = @bones.filter(it => pair.includes(it.bone))
  List.filled_by(@slabs.size, slab => slab).filter(slab => bones.any(it => it.touches(slab)))
}
