import test_tabs { TestColor, css, wait }
import ./player { Player }
import ./rules/creature { Creature }
import ./rules/strain { Strain }
import ./tabs { is_flying }

with test_tabs

fn sky_color(me: Player, pixel: Point) -> TestColor {
  me.tab.color_at(css("#sky"), pixel.x, pixel.y)
}

fn is_fur(color: TestColor) -> Bool { color.a == 255 and color.r + color.g + color.b < 240 }

test "only a skeleton in one piece can fly" {
  expect Player().tab.is_disabled("Join every slab to fly")
}

test "the animal wakes on its own bones, with the proportions that it was given" {
  me = Player.with_joined(Strain.along(0.0, 0.7), facing: 900)
  me.tab.click("Let it fly")
  wait(1200ms)

  // The slabs were squeezed across the bench, and the wings lie up and down it.
  offset = me.tab.bounding_box(css("#sky")).height - me.tab.bounding_box(css("#bench")).height
  true_knuckle = Creature.original(me.fossil).right.wing[4]
  knuckle = me.bench().place(me.fossil, me.fossil.slab_at(true_knuckle), true_knuckle)
  expect is_fur(sky_color(me, me.camera().to_screen(knuckle) + point(0.0, offset)))
  expect sky_color(me, point(5.0, 5.0)).a == 0

  wait(3s)
  expect sky_color(me, point(5.0, 5.0)).a == 255
}

test "in the air, each wing of a lopsided animal is drawn at its own length" {
  me = Player.with_joined(Strain.along(0.785, 1.4))
  me.tab.set_reduced_motion(true)
  me.tab.click("Let it fly")
  wait(600ms)

  box = me.tab.bounding_box(css("#sky"))
  animal = Creature(me.fossil, me.bench().shape().strains)
  held = flight.soaring(animal, point(box.width.round(), box.height.round()), still_seconds)
  expect animal.right.wing_length() > animal.left.wing_length() + 90.0
  for wing in [animal.left.wing, animal.right.wing] {
    // These run from the wrist to the finger's last joint. The crest hides an elbow.
    for joint in flight.flapped(wing, held)[3..8] {
      expect is_fur(sky_color(me, held.project(joint)))
    }
  }
}

test "keys leave the bench alone during a flight, until Escape ends it" {
  me = Player.with_joined(Strain {})
  before = me.bench()
  me.tab.click("Let it fly")
  for key in ["n", "1", "t"] { me.tab.press(key) }
  expect me.bench() == before and is_flying(me.tab)
  me.tab.press("escape")
  expect not is_flying(me.tab) and me.tab.is_focused("Let it fly")
}

test "someone who prefers less motion sees a still picture" {
  me = Player.with_joined(Strain {})
  me.tab.set_reduced_motion(true)
  me.tab.click("Let it fly")
  wait(600ms)
  box = me.tab.bounding_box(css("#sky"))
  shoulders = point(0.5 * box.width, 0.46 * box.height)
  expect sky_color(me, point(5.0, 5.0)).a == 255 and is_fur(sky_color(me, shoulders))
}
