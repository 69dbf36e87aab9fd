// Shells were round when they were buried, so each one shows how its slab was squeezed.
import math { tau }
import random { Rng }
import ./chance { within }
import ./cracks { Cracks, Roughness }
import ./outlines { encloses }
import ./plane { Point, direction, distance, gap_to, point }
import ./polygon { Polygon }

// Each slab has one shell of this size, unless it's bare.
pub const full_shell_radius = 38.0

// How far a full-sized shell's center stays from the bones, and from the other such shells.
const bone_clearance = 52.0
const shell_spacing = 150.0

pub data Shell { center: Point, radius: F64, twist: F64 }

// Points on a ring just outside the shell.
pub fn Shell.rim(self) -> List<Point> {
  List.filled_by(24, i => @center + direction(tau * F64(i) / 24.0) * (@radius + 5.0))
}

pub fn Shell.lies_on(self, slab: Int, cracks: Cracks) -> Bool {
  @rim().all(spot => cracks.slab_at(spot) == slab)
}

// Places for a full-sized shell: beside the bones but clear of them, and well inside the rock.
pub fn clearings(
  edit rng: Rng,
  landmarks: [Point],
  roughness: Roughness,
  border: Polygon,
) -> List<Point> {
  outline = border.edges.map(it => it.start)
  var found = List<Point>()
  for _ in 0..700 {
    near = rng.choice(landmarks) else break
    center = near + direction(tau * rng.float()) * within(edit rng, bone_clearance, 130.0)
    if gap_to(landmarks, center) < bone_clearance { continue }

    rim = Shell { center, radius: full_shell_radius + 10.0, twist: 0.0 }.rim()
    if rim.all(it => encloses(outline, roughness.smooth(it))) { found.push(center) }
  }

  found
}

// Up to `count` of the clearings, spread well apart.
pub fn spread(edit rng: Rng, clearings: [Point], count: Int) -> List<Point> {
  var chosen = List<Point>()
  for _ in 0..count {
    best = rng.sample(clearings, 12).max_by(it => gap_to(chosen, it)) else break
    if gap_to(chosen, best) >= shell_spacing { chosen.push(best) }
  }

  chosen
}

// A few smaller shells, wherever there's room on a slab.
pub fn strew(
  edit rng: Rng,
  full_sized: Shell,
  outline: [Point],
  landmarks: [Point],
) -> List<Shell> {
  var shells: List<Shell> = [full_sized]
  for _ in 0..14 {
    center =
      full_sized.center + point(within(edit rng, -240.0, 240.0), within(edit rng, -240.0, 240.0))
    shell = Shell { center, radius: within(edit rng, 10.0, 21.0), twist: tau * rng.float() }
    has_room = encloses(outline, center)
      and min(gap_to(outline, center), gap_to(landmarks, center)) > shell.radius + 14.0
      and shells.all(it => distance(it.center, center) > it.radius + shell.radius + 22.0)
    if has_room and shells.size < 4 { shells.push(shell) }
  }

  _ = shells.remove(0)
  shells
}
