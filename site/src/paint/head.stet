// The neck and the head. A fossil's head lies on its side, and it comes upright as the animal
// wakes.
import browser
import vectors { vec3 }
import ../rules/creature { Creature }
import ../rules/flight { Attitude, Point3 }
import ../rules/skull { brow }
import ./flesh { Coat, limb, patch }
import ./ink { Pen }

// Places are given in skull lengths, forward and up, as they are for the skull's bones.
type Frame { hinge: Point3, forward: Point3, up: Point3 }

fn Frame.at(self, forward: F64, up: F64) -> Point3 { @hinge + @forward * forward + @up * up }

fn Frame.all(self, places: [(F64, F64)]) -> List<Point3> { places.map(((x, y)) => @at(x, y)) }

// The skull keeps its restored length, height and slant as it turns.
fn frame_of(animal: Creature, hinge: Point3, vigor: F64) -> Frame {
  along = animal.skull.x.normalize_or_zero()
  across = along.perpendicular() * -animal.species.gaze
  forward = vec3(along.x, along.y, 0.0).mix(vec3(0.0, -0.99, 0.1), vigor).normalize_or_zero()
  up = vec3(across.x, across.y, 0.0).mix(vec3(0.0, 0.1, 0.99), vigor).normalize_or_zero()
  Frame {
    hinge,
    forward: forward * animal.skull.x.length(),
    up: forward * animal.skull.y.dot(along) + up * animal.skull.y.dot(across),
  }
}

pub fn paint(pen: Pen, coat: Coat, animal: Creature, attitude: Attitude) {
  rise = attitude.vigor * (0.32 + 0.05 * (attitude.beat + 1.0).sin())
  neck = animal.neck.map(it => vec3(it.x, it.y * rise.cos(), -it.y * rise.sin()))
  frame = frame_of(animal, neck[neck.size - 1], attitude.vigor)
  limb(pen, attitude, neck.map(it => it - vec3(0.0, 0.0, 6.0)), 20.0, 13.0, coat.down())
  limb(pen, attitude, neck, 20.0, 12.0, coat.fur())

  gape = 0.13 - attitude.vigor * (0.08 + 0.03 * (0.31 * attitude.beat).sin())
  patch(
    pen,
    attitude,
    frame.all([(0.0, 0.0), (0.5, -0.5 * gape), (0.2, -0.13), (-0.03, -0.07)]),
    coat.down(),
  )
  limb(pen, attitude, frame.all([(0.05, -0.02), (0.95, -gape)]), 8.0, 1.2, "oklch(0.7 0.14 65)")
  if animal.species.is_early { teeth(pen, frame, attitude) }
  crest(pen, coat, animal, frame, attitude)

  profile = List.filled_by(11, i => frame.at(F64(i) / 10.0, brow(F64(i) / 10.0)))
  patch(pen, attitude, profile + [frame.at(0.0, 0.0)], coat.horn())
  limb(pen, attitude, frame.all([(0.2, 0.055), (1.0, 0.0)]), 13.0, 1.2, coat.horn())
  limb(pen, attitude, frame.all([(0.06, 0.075), (0.19, 0.085)]), 24.0, 20.0, coat.fur())
  eye(pen, coat, frame, attitude)
}

fn teeth(pen: Pen, frame: Frame, attitude: Attitude) {
  for i in 0..7 {
    at = 0.5 + 0.068 * F64(i)
    limb(pen, attitude, frame.all([(at, 0.0), (at + 0.02, -0.07)]), 2.2, 0.5, "ivory")
  }
}

fn crest(pen: Pen, coat: Coat, animal: Creature, frame: Frame, attitude: Attitude) {
  outline: List<(F64, F64)> = match animal.species.crest {
    :bare => return
    :spike => [(0.3, 0.14), (0.05, 0.25), (-0.2, 0.31), (-0.44, 0.31), (-0.2, 0.21), (0.0, 0.08)]
    :sail => [
      (0.62, 0.06), (0.44, 0.27), (0.22, 0.4), (0.04, 0.47), (-0.08, 0.47), (-0.06, 0.3),
      (0.04, 0.1),
    ]
  }

  patch(pen, attitude, frame.all(outline), coat.display())
}

// Only the eye on the viewer's side is seen.
fn eye(pen: Pen, coat: Coat, frame: Frame, attitude: Attitude) {
  sideways = frame.forward.cross(frame.up).normalize_or_zero()
  center = frame.at(0.14, 0.095) + sideways * (13.0 * attitude.seen(sideways).z.sign())
  limb(pen, attitude, [center], 8.0, 8.0, coat.horn())
  limb(pen, attitude, [center], 4.8, 4.8, "#140b08")
  limb(pen, attitude, [center + vec3(0.0, -1.5, 2.5)], 1.4, 1.4, "white")
}
