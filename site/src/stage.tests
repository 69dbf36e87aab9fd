import math { pi }
import test_tabs { css }
import ./player { Player }
import ./rules/badges
import ./rules/bone { Side }
import ./rules/camera { Camera }
import ./rules/clues { PairedBone }
import ./rules/fossil { Find, Fossil }
import ./rules/heading
import ./rules/labels { Label }
import ./rules/pairs { Pair }
import ./rules/plane { Point }
import ./rules/strain { Strain }
import ./tabs { gauge, lagoon, next_frame, tallies }

with test_tabs

fn says(me: Player, words: Str) -> Bool { me.tab.has_text(css(".advice"), words) }

// How many of the two sides of the first long seam have its paint, which is one red stroke.
fn red_marks(me: Player) -> Int {
  seam = me.fossil.seams.first_where(it => it.length >= 90.0) else panic("no seam is that long")
  across = (seam.line[seam.line.size - 1] - seam.line[0]).normalize_or_zero().perpendicular()
  [seam.first, seam.second].count(slab => [12.0, -12.0].any(mm => {
    spot = me.bench().place(me.fossil, slab, seam.middle + across * mm)
    color = me.color_at(me.camera().to_screen(spot))
    color.r > 190 and color.g < 100
  }))
}

test "the advice follows the player from picking a slab to joining it" {
  set_time_limit(120s)
  me = Player()
  seam = me.fossil.seams[0]
  expect says(me, "Pick a slab")
  me.choose(seam.second)
  expect says(me, "Pull the blue ring")
  me.unsquash(seam.second)
  expect says(me, "That's round!")
  me.turn_to(seam.second, heading.turned(me.bench().pose(seam.first).heading, 400))
  me.bring(seam.second, seam)
  expect says(me, "These edges belong together")

  me.turn_to(seam.second, me.bench().pose(seam.first).heading)
  me.hold(me.shell(seam.second), me.shell_when_joined(seam.second, seam))
  expect says(me, "Let go to join")
  me.tab.pointer_up()
  expect me.bench().are_joined(seam.first, seam.second)
}

// Which way the part of a forearm that's on this slab lies.
fn forearm_angle(fossil: Fossil, slab: Int) -> F64 {
  forearms = fossil.bones.filter(it => it.bone.part == :forearm)
  spans = forearms.flat_map(
    it => it.fragments.filter(part => part.slab == slab).map(part => it.span(part))
  )
  plane.angle_of(spans.max_by(it => it.length()) else panic("that slab has no forearm"))
}

test "once the shells are round, the advice names the least alike pair and its slabs" {
  find = lagoon(7)
  across = Strain.along(forearm_angle(Fossil(find), 0) + pi / 2.0, 1.025)
  along = Strain.along(forearm_angle(Fossil(find), 1), 1.025)
  me = Player.with_strains(find, [across, along, Strain {}])
  for slab, roundness in [95, 95, 100] {
    me.tab.press("n")
    expect gauge(me.tab) == "Slab {slab + 1} of 3 {roundness}% round"
  }

  expect me.tab.texts(css(".pair small")) == ["96%", "95%", "96%", "97%"]
  expect me.tab.texts(css(".advice"))
    == ["The shells look round, but the forearm doesn't match yet. Fine-tune slabs 1 and 2."]
}

test "both sides of a crack have the same paint mark, except in the hardest quarry" {
  set_time_limit(120s)
  expect red_marks(Player()) == 2
  expect red_marks(Player(find: Find { quarry: :fold, number: 1 })) == 0
}

test "each fragment of a wing is drawn on its own slab, through that slab's stretch" {
  set_time_limit(120s)
  me = Player()
  (bench, camera) = (me.bench(), me.camera())
  for it in me.fossil.bones.filter(it => it.bone.part is :upper_arm | :forearm | :hand) {
    for fragment in it.fragments.filter(fragment => fragment.to - fragment.from > 12) {
      middle = it.bone.middle_of_step((fragment.from + fragment.to) / 2)
      color = me.color_at(camera.to_screen(bench.place(me.fossil, fragment.slab, middle)))
      expect color.a == 255 and color.r < 160 and color.b < 70
    }
  }
}

// Which pixels are inked, in two rows through the dab of white that a slab's number is on.
fn number_on(me: Player, slab: Int) -> List<Bool>? {
  badge = try badges.badge_for(Label(me.fossil, slab), me.fossil, me.bench(), me.camera(), none)
  if me.color_at(badge.center + plane.point(8.0, 0.0)).b < 240 { return none }

  [-3.0, 2.0].flat_map(
    y => [-4.0, -2.0, 0.0, 2.0].map(x => me.color_at(badge.center + plane.point(x, y)).r < 128)
  )
}

test "each slab shows its own number, upright however it's turned, and not in flight" {
  set_time_limit(120s)
  me = Player.with_joined(Strain {})
  upright = [0, 1, 2].map(slab => number_on(me, slab) else panic("a number is missing"))
  expect Set.of(upright).size == 3

  me.turn_to(0, 1200)
  for slab in 0..3 { expect number_on(me, slab) == upright[slab] }

  me.tab.click("Let it fly")
  next_frame()
  for slab in 0..3 { expect number_on(me, slab) is none }

  me.tab.click("Back to the bench")
  next_frame()
  expect number_on(me, 2) == upright[2]
}

const squashed_bed =
  "/?quarry=bed&find=2&animal=00003fd17bb35c20f012bfbc35e828908c943fc46c13d20f54fe"
    + "3fc85d72e15a8057bfc214a868d64b313fcce6778cc55ad7bfd307a3a5491916bfb305c62dafe04c"
    + "bf9168056a29da96bfcf5c178eeff2c2b213c4d2"

test "where joined slabs overlap, every number shows, and a click on it picks its own slab" {
  set_time_limit(120s)
  me = Player(find: Find { quarry: :bed, number: 2 })
  me.tab.visit(squashed_bed)
  me.tab.click("Back to the bench")
  bench = me.bench_in(squashed_bed)
  camera = Camera.showing(bench.bounds(me.fossil), me.canvas_size())
  for slab in 0..5 {
    me.tab.press("escape")
    next_frame()
    badge = badges.badge_for(Label(me.fossil, slab), me.fossil, bench, camera, none)
      else panic("it's hidden")
    expect me.color_at(badge.center + plane.point(0.7 * badge.radius, 0.0)).b >= 240
    me.hold(badge.center, badge.center)
    me.tab.pointer_up()
    expect me.tab.has_text(css(".reading"), "Slab {slab + 1} of 5")
  }
}

const tints = [(255, 210, 31), (53, 224, 232), (195, 155, 255)]

// Which clue's color this pixel has, if any.
fn tint_at(me: Player, pixel: Point) -> Int? {
  color = me.color_at(pixel)
  tints.find_where(
    ((r, g, b)) => (color.r - r).abs() + (color.g - g).abs() + (color.b - b).abs() < 40
  )
}

// The handles may cover part of a bone, so this looks all along it.
fn tints_on(me: Player, paired: PairedBone) -> Set<Int> {
  (bone, bench, camera) = (me.fossil.bone(paired).bone, me.bench(), me.camera())
  Set.of([2, 3, 4, 5].filter_map(sevenths => {
    spot = bone.middle_of_step(sevenths * bone.step_count() / 7)
    tint_at(me, camera.to_screen(bench.place(me.fossil, me.fossil.slab_at(spot), spot)))
  }))
}

test "a picked bare slab's clue bones and their twins are picked out, each pair in its color" {
  set_time_limit(180s)
  me = Player.with_joined(Strain {}, find: Find { quarry: :bed, number: 1 })
  [picked, other] = player.bare_slabs(me.fossil) else panic("two slabs are bare")
  me.choose(picked)
  next_frame()
  for i, clue in me.fossil.slabs[picked].clue_bones() {
    for bone in [clue, clue.twin()] { expect tints_on(me, bone) == Set.of([i]) }
  }

  expect tints_on(me, me.fossil.slabs[other].clue_bones()[0]).is_empty()
  me.tab.press("escape")
  next_frame()
  expect tints_on(me, me.fossil.slabs[picked].clue_bones()[0]).is_empty()
}

// Whether the first clue's mark is this many of the bone's present lengths from its start.
fn has_mark(me: Player, slab: Int, lengths: F64) -> Bool {
  next_frame()
  bone = me.fossil.bone(me.fossil.slabs[slab].clue_bones()[0]).bone
  start = me.camera().to_screen(me.bench().place(me.fossil, slab, bone.start()))
  span = me.camera().to_screen(me.bench().place(me.fossil, slab, bone.end())) - start
  beside = span.normalize_or_zero().perpendicular() * 7.0
  [beside, -beside].all(it => tint_at(me, start + span * lengths + it) == 0)
}

test "a clue bone's mark is at its twin's present length, and the bone can be pulled to it" {
  set_time_limit(180s)
  me = Player.with_joined(Strain {}, facing: 500, find: Find { quarry: :bed, number: 2 })
  slab = player.bare_slabs(me.fossil)[0]
  clue = me.fossil.slabs[slab].clue_bones()[0]
  me.choose(slab)
  expect has_mark(me, slab, 1.0) and not has_mark(me, slab, 1.3)

  twin = me.fossil.bone(clue.twin())
  for fragment in twin.fragments { me.pull(fragment.slab, twin.bone.line(), 1.3) }
  me.choose(slab)
  expect has_mark(me, slab, 1.3) and not has_mark(me, slab, 1.0)

  me.pull(slab, me.fossil.bone(clue).bone.line(), 1.3)
  expect has_mark(me, slab, 1.0) and me.tab.texts(css(".clues .fit"))[0] == "matched"
}

test "a slab in its true shape gets a tick, unless it's bare" {
  me = Player.with_joined(Strain {}, find: Find { quarry: :bed, number: 1 })
  for slab, it in me.fossil.slabs {
    color = me.color_at(me.shell(slab) + plane.point(-38.0 * me.camera().scale - 1.5, 0.0))
    expect (color.g > color.r + 60) == not it.is_bare()
  }
}

test "the advice for a bare slab sends the player to its twins' slab first" {
  me = Player(find: Find { quarry: :bed, number: 1 })
  for (slab, lowest) in [(2, 2), (3, 1)] {
    me.choose(slab)
    expect says(me, "Do slab {lowest} first.")
  }

  me.tab.click("How to play")
  expect me.tab.has_text(css("dialog"), "Bare slabs.")
}

// Pulls as the advice says, a little at a time, until it has no more to say of the clue bones.
fn follow_advice(me: Player, slab: Int) {
  me.choose(slab)
  (handles, clues) = (me.handles(slab), me.fossil.slabs[slab].clue_bones())
  for _ in 0..40 {
    advice = me.tab.texts(css(".advice"))[0]
    clue = clues.first_where(it => advice.contains("{it.pair.phrase}, which")) else break
    along =
      me.bench().pose(slab).matrix().apply(me.fossil.bone(clue).bone.line()).normalize_or_zero()
    outward = if advice.contains("outward along") { along } else { along.perpendicular() }
    me.hold(
      handles.center + outward * handles.radius,
      handles.center + outward * (handles.radius + 12.0),
    )
    me.tab.pointer_up()
  }

  me.show_all()
}

// Pulls the bare slab that has the most of the named pair, as the calipers suggest.
fn fine_tune(me: Player, pair: Pair) {
  lengths =
    me.tab.texts(css(".pair", showing: pair.title))[0].words().list().filter_map(it => it.to_int())
  short_side = if lengths[0] < lengths[lengths.size - 1] { Side.left } else { Side.right }
  parts = me.fossil.bones
    .filter(it => pair.includes(it.bone))
    .flat_map(it => it.fragments.map(part => (it.bone, part)))
  (bone, part) = parts
      .filter(it => me.fossil.slabs[it.1.slab].is_bare())
      .max_by(it => it.1.to - it.1.from)
    else panic("its slabs are all round")
  me.pull(
    part.slab,
    if bone.side == short_side { bone.line() } else { bone.line().perpendicular() },
    1.04,
  )
  me.tab.press("escape")
}

test "Bone Bed 1 is restored by following the advice, and is counted in its own tally" {
  set_time_limit(400s)
  me = Player(find: Find { quarry: :bed, number: 1 })
  for slab, it in me.fossil.slabs {
    if not it.is_bare() { me.unsquash(slab) }
  }

  for slab in player.bare_slabs(me.fossil) {
    follow_advice(me, slab)
    expect says(me, "The bones match! Turn the slab")
    expect [0.97, 0.985, 1.0, 1.015, 1.03].any(lengths => has_mark(me, slab, lengths))
    expect me.tab.texts(css(".clues .fit")).all(it => it == "matched")
  }

  me.assemble()
  for _ in 0..8 {
    fine_tune(me, Pair.all.first_where(it => says(me, "but {it.phrase} doesn't match")) else break)
  }

  me.tab.click("Let it fly")
  expect me.tab.texts(css(".stamp")) == ["Accepted"] and me.tab.is_visible("Next: Mountain Fold")
  me.tab.reload()
  expect tallies(me.tab) == ["bed: 1 restored, at best 100% round"]
}
