// The living pterosaur.
import browser
import math { pi }
import vectors { vec3 }
import ../rules/creature { Creature, Half }
import ../rules/flight { Attitude, Point3, flapped }
import ../rules/plane { Point }
import ./flesh { Coat, limb, patch }
import ./head
import ./ink { Pen, line, stroke }

type Portion = left_side | right_side | trunk | neck_and_head

pub fn paint(pen: Pen, animal: Creature, attitude: Attitude) {
  coat = Coat { hue: animal.species.hue }
  for portion in Portion.all.sorted_by(it => attitude.seen(anchor(it)).z) {
    match portion {
      :left_side => side(pen, coat, animal, animal.left, attitude)
      :right_side => side(pen, coat, animal, animal.right, attitude)
      :trunk => trunk(pen, coat, animal, attitude)
      :neck_and_head => head.paint(pen, coat, animal, attitude)
    }
  }
}

// The portions are painted from the furthest to the nearest, going by these points. The wings'
// are low, so that the body covers their roots.
fn anchor(portion: Portion) -> Point3 {
  match portion {
    :left_side => vec3(-30.0, 0.0, -100.0)
    :right_side => vec3(30.0, 0.0, -100.0)
    :trunk => vec3(0.0, 0.0, 0.0)
    :neck_and_head => vec3(0.0, -60.0, 30.0)
  }
}

fn flat(spot: Point) -> Point3 { vec3(spot.x, spot.y, 0.0) }

fn side(pen: Pen, coat: Coat, animal: Creature, half: Half, attitude: Attitude) {
  wing = flapped(half.wing, attitude)

  // In flight the legs are drawn in, and trail behind.
  leg = half.leg.map(it => flat(it.mix(plane.point(animal.pelvis.x, it.y), 0.42 * attitude.vigor)))
  patch(pen, attitude, [leg[0], leg[2], leg[3], leg[0].mix(leg[3], 0.55)], coat.skin(0.0, 0.0))
  membrane(pen, coat, wing, leg[2].mix(leg[3], 0.6), attitude)
  limb(pen, attitude, leg, 13.0, 3.0, coat.fur())
  for spread in [-9.0, 0.0, 9.0] {
    limb(pen, attitude, [leg[4], leg[4] + vec3(spread, 24.0, -4.0)], 2.6, 1.0, coat.fur())
  }

  limb(pen, attitude, wing[4..], 6.0, 1.2, coat.fur())
  limb(pen, attitude, wing[..5], 17.0, 6.5, coat.fur())
  for spread in [-13.0, 0.0, 13.0] {
    limb(pen, attitude, [wing[4], wing[4] + vec3(spread, -27.0, -6.0)], 2.8, 0.8, coat.fur())
  }
}

// The skin hangs from the wing's bones in narrow strips, back to a curve from the shin to the tip.
fn membrane(pen: Pen, coat: Coat, wing: [Point3], shin: Point3, attitude: Attitude) {
  var front = List<Point3>()
  for i in 1..wing.size - 1 {
    for step in 0..4 { front.push(wing[i].mix(wing[i + 1], F64(step) / 4.0)) }
  }

  tip = wing[wing.size - 1]
  front.push(tip)
  back = List.filled_by(front.size, i => {
    out = F64(i) / F64(front.size - 1)
    edge = shin.y + (tip.y - shin.y) * out - 75.0 * (pi * out.pow(0.7)).sin()
    x = front[i].x + (shin.x - front[0].x) * (1.0 - out).powi(3)
    vec3(x, max(edge, front[i].y + 70.0 * (1.0 - out)), front[i].z * (0.6 + 0.4 * out))
  })

  // A smaller skin runs in front of the arm, from the shoulder to the wrist.
  patch(pen, attitude, [wing[0] + vec3(0.0, -14.0, 0.0), wing[3], wing[2]], coat.skin(0.1, 0.0))
  patch(
    pen,
    attitude,
    [wing[0], front[0], back[0], vec3(0.0, 0.6 * shin.y, 0.0)],
    coat.skin(0.0, 0.0),
  )
  for i in 1..front.size {
    slope = (front[i] - front[i - 1]).normalize_or_zero().z
    color = coat.skin(F64(i) / F64(front.size), slope)
    patch(pen, attitude, [front[i - 1], front[i], back[i], back[i - 1]], color)
  }

  for i in 2..front.size - 1 by 2 {
    fiber = [front[i - 1], back[i + 1]].map(it => attitude.project(it))
    stroke(pen, line(fiber), "rgb(40 16 10 / 0.13)", 1.6 * attitude.scale)
  }

  stroke(pen, line(back.map(it => attitude.project(it))), coat.fur(), 2.6 * attitude.scale)
}

fn trunk(pen: Pen, coat: Coat, animal: Creature, attitude: Attitude) {
  tail = animal.tail.map(it => {
    behind = (it - animal.pelvis).length() / 250.0
    vec3(it.x, it.y, 16.0 * attitude.vigor * behind * (attitude.beat - 2.5 * behind).sin())
  })

  limb(pen, attitude, tail, 9.0, 1.5, coat.fur())
  if animal.species.is_early {
    end = tail[tail.size - 1]
    vane = [
      vec3(0.0, -42.0, 0.0), vec3(20.0, -4.0, 6.0), vec3(0.0, 22.0, 0.0), vec3(-20.0, -4.0, 6.0),
    ]
    patch(pen, attitude, vane.map(it => end + it), coat.display())
  }

  (chest, hips) = (flat(animal.pelvis * 0.16), flat(animal.pelvis))
  belly = vec3(0.0, 0.0, -11.0)
  limb(pen, attitude, [chest + belly, hips + belly * 0.5], 30.0, 14.0, coat.down())
  limb(pen, attitude, [chest, hips], 29.0, 15.0, coat.fur())
  limb(pen, attitude, [chest - belly, hips - belly * 0.6], 14.0, 5.0, coat.sheen())
}
