// The search for a way to break the rock into slabs that each have a clue.
//
// Every try draws random numbers, so a find gives the same fossil only as long as the same tries
// are made and refused. So no limit or check here can change (see chance.stet).
import math { tau }
import random { Rng }
import ./bone { Bone }
import ./clues { Clue }
import ./connection { connects, holds_together }
import ./cracks { Cracks, Roughness }
import ./plane { Point }
import ./quarry { Quarry }
import ./shells { Shell, full_shell_radius }

// The hardest find needs 41 rocks. slow/every_find.stet checks that none runs out.
const most_rocks = 200
const tries_per_rock = 40

// The shells are laid first, and the rock is cracked between them. A few tries nearly always do.
pub fn break_rock(
  edit rng: Rng,
  bones: [Bone],
  landmarks: [Point],
  quarry: Quarry,
) -> (Cracks, List<Clue>) {
  claim result.0.slab_count() == quarry.slab_count and result.1.size == quarry.slab_count
  claim every i, clue in result.1 {
    if clue is :shell(it) { it.radius == full_shell_radius and it.lies_on(i, result.0) }
  }

  claim every clue in result.1 {
    if clue is :bones(_, paired) { quarry == :bed and clues.are_enough(paired, bones) }
  }

  claim holds_together(result.0.seams(), quarry.slab_count)

  count = quarry.slab_count
  for _ in 0..most_rocks {
    roughness = Roughness.draw(edit rng)
    border = cracks.border_round(edit rng, roughness, landmarks)
    clearings = shells.clearings(edit rng, landmarks, roughness, border)
    for _ in 0..tries_per_rock {
      pivots = shells.spread(edit rng, clearings, count)
      if pivots.is_empty() or pivots.size != count { continue }

      cracked = Cracks(roughness, border, pivots)
      laid =
        pivots.map(center => Shell { center, radius: full_shell_radius, twist: center.x % tau })
      if not (are_whole(laid, cracked)
          and shares_out(landmarks, cracked)
          and connects(cracked.seams(), count)) {
        continue
      }

      if clues.choose(edit rng, quarry, laid, bones, cracked) is some(found) {
        return (cracked, found)
      }
    }
  }

  panic("no way was found to crack this rock")
}

// Whether each shell is all on its own slab.
fn are_whole(laid: [Shell], cracked: Cracks) -> Bool {
  for i, shell in laid {
    if not shell.lies_on(i, cracked) { return false }
  }

  true
}

// Whether every slab has enough of the skeleton to be recognized by.
fn shares_out(landmarks: [Point], cracked: Cracks) -> Bool {
  var counts = List.filled(cracked.slab_count(), 0)
  for spot in landmarks { counts[cracked.slab_at(spot)] += 1 }

  counts.all(count => 5 * count * counts.size >= landmarks.size)
}
