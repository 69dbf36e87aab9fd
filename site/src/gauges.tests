import math
import test_tabs { css }
import ./player { Player }
import ./rules/bone { Part, Side }
import ./rules/fossil { Find }
import ./rules/fragments { BrokenBone }
import ./rules/heading
import ./rules/plane { Point, distance }
import ./rules/strain { Strain }
import ./tabs { dig_in, gauge, next_frame, progress, specimen }

with test_tabs

// The ends of every fragment of a bone, where they lie on the bench.
fn ends_of(me: Player, it: BrokenBone) -> List<(Point, Point)> {
  bench = me.bench()
  it.fragments.map(
    fragment => (
      bench.place(me.fossil, fragment.slab, it.bone.sections[fragment.from].center),
      bench.place(me.fossil, fragment.slab, it.bone.sections[fragment.to].center),
    )
  )
}

fn pieces_of(me: Player, part: Part, side: Side) -> List<(Point, Point)> {
  bones = me.fossil.bones.filter(it => it.bone.part == part and it.bone.side == side)
  bones.flat_map(it => ends_of(me, it))
}

test "the calipers show each wing bone's length, as a ruler on the bench would find it" {
  me = Player()
  shown = me.tab.texts(css(".pair .length")).map(it => it.cut(' ').0.to_float() else 0.0)
  bars = me.tab.bounding_boxes(css(".bars span"))
  for i, part in [Part.upper_arm, Part.forearm, Part.hand, Part.wing_finger] {
    for j, side in [Side.left, Side.right] {
      by_ruler = math.sum(pieces_of(me, part, side).map(((from, to)) => distance(from, to)))
      expect shown[2 * i + j].is_near(by_ruler, 1.0)
    }

    (left_bar, right_bar) = (bars[2 * i].width, bars[2 * i + 1].width)
    expect (left_bar / right_bar).is_near(shown[2 * i] / shown[2 * i + 1], 0.025)
  }
}

test "the checklist counts round shells, joins and matching bones" {
  set_time_limit(120s)
  me = Player()
  expect me.tab.texts(css(".checklist li"))[..2] == ["Shells round 0 of 3", "Joins made 0 of 2"]
  me.unsquash(2)
  me.assemble()
  expect me.tab.texts(css(".checklist li"))[..2] == ["Shells round 1 of 3", "Joins made 2 of 2"]
  for slab in 0..2 { me.unsquash(slab) }
  expect me.tab.texts(css(".checklist .success .number")) == ["3 of 3", "2 of 2", "4 of 4"]
  expect me.tab.count(css(".pair.matched")) == 4
}

test "the buttons stretch the chosen slab, and the loupe shows its shell" {
  me = Player()
  expect me.tab.is_disabled("Stretch upright")
  me.tab.click("Next slab")

  // This shell arrives wide, so at first it covers the point of the loupe that is probed.
  before = me.bench().pose(0).strain.roundness()
  expect gauge(me.tab) == "Slab 1 of 3 {(100.0 * before).to_fixed(0)}% round"
  next_frame()
  expect me.tab.color_at(css("#loupe"), 117.0, 66.0).b < 110

  for _ in 0..12 { me.tab.click("Stretch upright") }
  next_frame()
  expect me.tab.count(css(".reading .success")) == 1
  expect me.tab.color_at(css("#loupe"), 117.0, 66.0).b > 110
}

test "pressing a pair picks out both of its bones on the bench" {
  me = Player()
  me.tab.click(css(".pair", showing: "Forearm"))
  next_frame()
  for side in [Side.left, Side.right] {
    (from, to) =
      pieces_of(me, :forearm, side).max_by(((a, b)) => distance(a, b)) else panic("no forearm")
    color = me.color_at(me.camera().to_screen(from.mix(to, 0.5)))
    expect (color.r, color.g, color.b) == (240, 38, 127)
  }
}

test "the hardest quarry doesn't say how round a shell is" {
  me = Player(find: Find { quarry: :fold, number: 1 })
  me.tab.click("Next slab")
  expect gauge(me.tab) == "Slab 1 of 9 By eye"
  expect me.tab.count(css(".checklist li")) == 2
}

// The pairs whose left bone is pink on the bench.
fn picked_out(me: Player) -> List<Part> {
  next_frame()
  pairs.compared_in(:lagoon).map(pair => pair.part).filter(part => {
    (from, to) =
      pieces_of(me, part, :left).max_by(((a, b)) => distance(a, b)) else panic("there's no bone")
    color = me.color_at(me.camera().to_screen(from.mix(to, 0.5)))
    (color.r, color.g, color.b) == (240, 38, 127)
  })
}

test "a pair that the mouse was on at takeoff doesn't hide the one that's pressed afterward" {
  me = Player.with_joined(Strain {})
  me.tab.hover(css(".pair", showing: "Forearm"))
  me.tab.press_in("Let it fly", "enter")
  me.tab.click("Back to the bench")
  me.tab.press_in(css(".pair", showing: "Hand"), "enter")
  expect picked_out(me) == [Part.hand]
}

type Departure = moving_away | dialog | flight | flight_to_the_next_fossil

test "once the mouse has gone from a pair, however that was, nothing is picked out" {
  set_time_limit(180s)
  departure = each(Departure.all)
  me = Player.with_joined(Strain {})
  me.tab.hover(css(".pair", showing: "Forearm"))
  expect picked_out(me) == [Part.forearm]

  match departure {
    :moving_away => me.tab.hover("Sound")
    :dialog => {
      me.tab.press_in("How to play", "enter")
      me.tab.click("Got it")
    }
    :flight => {
      me.tab.press_in("Let it fly", "enter")
      me.tab.click("Back to the bench")
    }
    :flight_to_the_next_fossil => {
      me.tab.press_in("Let it fly", "enter")
      me.tab.click("Next: Shale Cliffs")
      me.tab.back()
    }
  }

  expect picked_out(me).is_empty()
}

test "Bone Bed's calipers have nine pairs, each as long as a ruler would find it" {
  me = Player(find: Find { quarry: :bed, number: 1 })
  expect specimen(me.tab) == "Bone Bed, find no. 1"
  expect me.tab.texts(css(".checklist li"))[..2] == ["Shells round 0 of 3", "Joins made 0 of 4"]
  expect progress(me.tab)[2] == "{me.tab.count(css(".pair.matched"))} of 9"
  expect me.tab.texts(css(".pair .name")).map(it => it.cut_last(' ').0) == [
    "Upper arm", "Forearm", "Hand", "Wing finger 1", "Wing finger 2", "Wing finger 3",
    "Wing finger 4", "Thigh", "Shin",
  ]

  shown = me.tab.texts(css(".pair .length")).map(it => it.cut(' ').0.to_float() else 0.0)
  for j, side in [Side.left, Side.right] {
    bones = [Part.upper_arm, :forearm, :hand, :wing_finger, :thigh, :shin].flat_map(
      part => me.fossil.bones.filter(it => it.bone.part == part and it.bone.side == side)
    )
    for i, bone in bones {
      // A broken bone is measured from end to end, once its slabs all face the same way.
      var span = plane.point(0.0, 0.0)
      for k, (from, to) in ends_of(me, bone) {
        facing = me.bench().pose(bone.fragments[k].slab).heading
        span += heading.rotation(facing).inverse().apply(to - from)
      }

      expect shown[2 * i + j].is_near(span.length(), 0.501)
    }
  }
}

test "a pair that was pressed in one quarry isn't picked out in one that has no such pair" {
  set_time_limit(120s)
  me = Player()
  dig_in(me.tab, :bed)
  me.tab.press_in(css(".pair", showing: "Wing finger 2"), "enter")
  me.tab.back()
  next_frame()
  (bench, camera) = (me.bench(), me.camera())
  expect not me.fossil.bones.filter(it => it.bone.part == :wing_finger).any(it => {
    middle = it.bone.middle_of_step(it.bone.step_count() / 2)
    color = me.color_at(camera.to_screen(bench.place(me.fossil, me.fossil.slab_at(middle), middle)))
    (color.r, color.g, color.b) == (240, 38, 127)
  })
}
