// A fossil in its true shape, and how it broke. Nothing here changes while it's being restored.
import math { tau }
import random { Rng }
import ./bone { Bone }
import ./clues { Clue, PairedBone }
import ./connection { connects, holds_together }
import ./cracks { Cracks, Roughness, Seam }
import ./fragments { BrokenBone }
import ./pairs { Pair }
import ./plane { Point }
import ./quarry { Quarry }
import ./shells { Shell, full_shell_radius }
import ./skeleton
import ./species { Species }

// The hardest find needs 41 rocks. slow/every_find.stet checks that none runs out.
const most_rocks = 200

pub type Number = Int where 1 <= it <= 99_999

// The same find always gives the same fossil, so it can be saved or shared.
pub data Find { quarry: Quarry, number: Number }

// No two finds have the same seed.
pub fn Find.seed(self) -> Int { @number * 10 + @quarry.seed }

// Each use of a find's random numbers has its own stream, so that they don't disturb each other.
pub fn Find.rng(self, stream: Int) -> Rng { random.stream(@seed(), stream) }

// A slab turns and stretches about its clue's pivot.
pub data Slab { outline: List<Point>, clue: Clue, small_shells: List<Shell> }

pub fn Slab.pivot(self) -> Point { @clue.pivot() }
pub fn Slab.is_bare(self) -> Bool { @clue is :bones(_, _) }

pub fn Slab.shells(self) -> List<Shell> {
  if @clue is :shell(it) { [it] + @small_shells } else { @small_shells }
}

pub fn Slab.clue_bones(self) -> List<PairedBone> {
  if @clue is :bones(_, bones) { bones } else { [] }
}

pub type Fossil {
  pub readonly find: Find,
  pub readonly species: Species,
  pub readonly slabs: List<Slab>,
  pub readonly seams: List<Seam>,
  pub readonly bones: List<BrokenBone>,
  cracks: Cracks,
}
  claim @slabs.size == @find.quarry.slab_count
  // Every slab that isn't bare has a full-sized shell, and no crack runs through it.
  claim every i, slab in @slabs {
    if slab.clue is :shell(it) { it.radius == full_shell_radius and it.lies_on(i, @cracks) }
  }
  // Only Bone Bed has bare slabs.
  claim @find.quarry == :bed or every slab in @slabs { not slab.is_bare() }
  // Joining along the seams can make it one piece.
  claim holds_together(@seams, @slabs.size)
  // Every fragment is on one of these slabs.
  claim every bone in @bones {
    every it in bone.fragments { 0 <= it.slab < @slabs.size }
  }

pub fn Fossil.new(find: Find) -> Fossil {
  claim result.find == find
  claim terminates

  // No bone of the skeleton is left out.
  claim identical(result.bones.map(it => it.bone), skeleton.bones(result.species))

  // A bare slab's bones are clue enough.
  claim every slab in result.slabs {
    if slab.clue is :bones(_, paired) { clues.are_enough(paired, skeleton.bones(result.species)) }
  }

  var rng = find.rng(0)
  species = Species.draw(edit rng)
  bones = skeleton.bones(species)
  landmarks = bone.landmarks(bones)
  (cracks, found) = break_rock(edit rng, bones, landmarks, find.quarry)

  var slabs = List<Slab>()
  for i, clue in found {
    outline = cracks.outline(i)
    small_shells: List<Shell> = if clue is :shell(it) {
      shells.strew(edit rng, it, outline, landmarks)
    } else {
      []
    }

    slabs.push(Slab { outline, clue, small_shells })
  }

  broken = bones.map(bone => BrokenBone(bone, cracks))
  Fossil { find, species, slabs, seams: cracks.seams(), bones: broken, cracks }
}

pub fn Fossil.slab_at(self, spot: Point) -> Int { @cracks.slab_at(spot) }

pub fn Fossil.bone(self, paired: PairedBone) -> read BrokenBone {
  @bones.first_where(it => paired.names(it.bone)) else panic("a bone is missing")
}

// The slabs that carry any of a pair, on either side, in rising order.
pub fn Fossil.slabs_of(self, pair: Pair) -> List<Int> {
  claim every slab in 0..@slabs.size {
    result.has(slab) == any it in @bones { pair.includes(it.bone) and it.touches(slab) }
  }

  claim every i in 1..result.size { result[i - 1] < result[i] }

  bones = @bones.filter(it => pair.includes(it.bone))
  List.filled_by(@slabs.size, slab => slab).filter(slab => bones.any(it => it.touches(slab)))
}

// The shells are laid first, and the rock is cracked between them. In Bone Bed two are then taken
// away. A few tries nearly always do.
fn break_rock(
  edit rng: Rng,
  bones: [Bone],
  landmarks: [Point],
  quarry: Quarry,
) -> (Cracks, List<Clue>) {
  claim result.0.slab_count() == quarry.slab_count and result.1.size == quarry.slab_count
  claim every i, clue in result.1 {
    if clue is :shell(it) { it.radius == full_shell_radius and it.lies_on(i, result.0) }
  }

  claim every clue in result.1 {
    if clue is :bones(_, paired) { quarry == :bed and clues.are_enough(paired, bones) }
  }

  claim holds_together(result.0.seams(), quarry.slab_count)

  count = quarry.slab_count
  for _ in 0..most_rocks {
    roughness = Roughness.draw(edit rng)
    border = cracks.border_round(edit rng, roughness, landmarks)
    clearings = shells.clearings(edit rng, landmarks, roughness, border)
    for _ in 0..40 {
      pivots = shells.spread(edit rng, clearings, count)
      if pivots.is_empty() or pivots.size != count { continue }

      cracked = Cracks(roughness, border, pivots)
      laid =
        pivots.map(center => Shell { center, radius: full_shell_radius, twist: center.x % tau })
      if not (are_whole(laid, cracked)
          and shares_out(landmarks, cracked)
          and connects(cracked.seams(), count)) {
        continue
      }

      if not quarry.has_bare_slabs() { return (cracked, laid.map(it => Clue.shell(it))) }

      found = clues.with_bare_slabs(edit rng, laid, bones, cracked) else continue
      if found.size == count and are_sound(found, bones, cracked) { return (cracked, found) }
    }
  }

  panic("no way was found to crack this rock")
}

fn are_whole(laid: [Shell], cracked: Cracks) -> Bool {
  for i, shell in laid {
    if not shell.lies_on(i, cracked) { return false }
  }

  true
}

fn are_sound(found: [Clue], bones: [Bone], cracked: Cracks) -> Bool {
  claim if result {
    every i, clue in found {
      if clue is :shell(it) { it.radius == full_shell_radius and it.lies_on(i, cracked) }
    }
  }

  claim if result {
    every clue in found {
      if clue is :bones(_, paired) { clues.are_enough(paired, bones) }
    }
  }

  for i, clue in found {
    if clue is :shell(it) and not (it.radius == full_shell_radius and it.lies_on(i, cracked)) {
      return false
    }

    if clue is :bones(_, paired) and not clues.are_enough(paired, bones) { return false }
  }

  true
}

// Whether every slab has enough of the skeleton to be recognized by.
fn shares_out(landmarks: [Point], cracked: Cracks) -> Bool {
  var counts = List.filled(cracked.slab_count(), 0)
  for spot in landmarks { counts[cracked.slab_at(spot)] += 1 }

  counts.all(count => 5 * count * counts.size >= landmarks.size)
}
