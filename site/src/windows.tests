// The page in windows of every shape, down to 320 by 300.
import random
import test_tabs { BoundingBox, BrowserTab, css, wait }
import ./player { Player }
import ./sharing { Copier, StubbornCopier, animal_link, squashed_link }
import ./rules/fossil { Find, Fossil }
import ./rules/helpers
import ./rules/restoration { Restoration }
import ./rules/strain { Strain }
import ./tabs {
  cliffs, friends_link, is_flying, joins, lagoon_7, large_window, make_my_work, new_tab, next_frame,
  open_link, report,
}

with test_tabs

test "in a small window, the animal flies, its slabs are all in view, and Start over can be tapped" {
  set_time_limit(180s)
  tab = new_tab(size: each((568, 320), (400, 390), (340, 300), (320, 300)), has_touch: true)
  tab.set_reduced_motion(true)
  tab.visit(friends_link)
  wait(600ms)
  sky = tab.bounding_box(css("#sky"))
  shoulders = tab.color_at(css("#sky"), 0.5 * sky.width, 0.46 * sky.height)
  expect sky.width > 180.0 and shoulders.a == 255 and shoulders.r + shoulders.g + shoulders.b < 240

  tab.tap("Back to the bench")
  next_frame()
  me = Player { tab, fossil: Fossil(lagoon_7) }
  expect me.sees_all_of(me.bench_in(friends_link))
  tab.tap("Start over")
  expect joins(tab) == "0 of 2"
}

test "on a phone, the bench and the stretch buttons are on the screen together" {
  me = Player()
  me.tab.resize(360, 700)
  next_frame()
  button = me.tab.bounding_box("Turn right")
  expect button.y + button.height < 700.0 and button.x + button.width < 360.0
  expect not me.tab.overflows_horizontally(css("html")) and me.sees_shell_at(me.shell(0))
}

test "on a phone, three clue bones and the buttons show without scrolling, even above Let it fly" {
  me = Player.with_joined(Strain.along(0.785, 1.4), find: Find { quarry: :bed, number: 1 })
  me.tab.resize(360, 700)
  next_frame()
  me.choose(
    me.fossil.slabs.find_where(it => it.clue_bones().size == 3) else panic("none has three")
  )
  (top, bottom) = (me.tab.bounding_box(css("aside")).y, me.tab.bounding_box(css(".launch")).y)
  for box in me.tab.bounding_boxes(css(".clues li > *, .nudges button")) {
    expect top <= box.y and box.y + box.height <= bottom <= 700.0 and box.x + box.width <= 360.0
  }

  expect me.tab.count(css(".clues li")) == 3 and not me.tab.overflows_horizontally(css(".clues"))
}

test "Start over fits beside the other buttons on a small phone, and the help lists its key" {
  set_time_limit(120s)
  tab = open_link("/", size: (320, 568), has_touch: true)
  boxes = tab.bounding_boxes(css(".stage button"))
  expect boxes.size == 7 and boxes.has(tab.bounding_box("Start over"))
  for i, box in boxes {
    expect box.x >= 0.0
      and box.x + box.width <= 320.0
      and not boxes[..i].any(it => it.overlaps(box))
  }

  tab.click("How to play")
  tab.click(css("summary"))
  expect tab.texts(css("dialog dl div")).has("Start over Shift R")
}

test "an accepted animal opens on a phone, and then lies all in view, facing as it was sent" {
  set_time_limit(120s)
  find = Find { quarry: :bed, number: 2 }
  animal = Restoration { strains: List.filled(5, Strain {}), facing: 900 }
  tab = open_link(animal_link(find, animal), size: (360, 700))
  expect report(tab) == ["Accepted", "Heliovenator verus", "1.31 m", "100%", "731 mm", "731 mm"]
  tab.click("Back to the bench")
  next_frame()

  friend = Player { tab, fossil: Fossil(find) }
  for facing in [0, 900, 1800, 2700] {
    expect friend.sees_all_of(helpers.joined(friend.fossil, [], facing: facing)) == (facing == 900)
  }
}

test "on a phone, a link that's shown to be copied by hand fits its dialog"
    with Copier = StubbornCopier {} {
  set_time_limit(120s)
  tab = open_link(squashed_link(), size: (360, 700))
  for whose in ["animal", "puzzle"] {
    tab.click("Copy this {whose}'s link")
    expect tab.is_focused(css("textarea")) and not tab.overflows_horizontally(css("dialog"))
    tab.press("escape")
  }
}

// Whether all of this is in the part of the panel that's scrolled into view.
fn is_in_view(me: Player, target: Str) -> Bool {
  (panel, box) = (me.tab.bounding_box(css("aside")), me.tab.bounding_box(target))
  panel.y <= box.y and box.y + box.height <= panel.y + panel.height
}

test "on a phone, the report opens at its verdict" {
  me = Player.with_joined(Strain.along(0.785, 1.4))
  me.tab.resize(375, 667)
  me.tab.click("Let it fly")
  expect is_in_view(me, css(".stamp"))
}

const screens = [(320, 568), (390, 664), (390, 844), (667, 375), (844, 390), (1366, 650)]

test "on any screen, either verdict and the button that has the focus both show at takeoff" {
  set_time_limit(180s)
  (factor, button) = each((1.0, "Next: Shale Cliffs"), (1.4, "Back to the bench"))
  me = Player.with_joined(Strain.along(0.785, factor))
  for (width, height) in screens {
    me.tab.resize(width, height)
    me.tab.click("Let it fly")
    expect is_in_view(me, css(".stamp"))
    expect not me.tab.bounding_box(css(".stamp")).overlaps(me.tab.bounding_box(css(".choices")))
    expect me.tab.is_focused(button) and is_in_view(me, button)
    me.tab.press("escape")
  }
}

// Which of those in layouts.css the page has, going by where things are.
fn layouts(tab: BrowserTab) -> List<Text> {
  (stage, notices) = (tab.bounding_box(css(".stage")), tab.bounding_box(css(".toast")))
  signs = [
    ("stacked", tab.bounding_box(css("aside")).x == 0.0),
    ("cramped", stage.y == 44.0),
    ("small-bench", tab.bounding_box("Start over").y > tab.bounding_box("Undo").y),
    ("small-notices", notices.y < stage.y + 20.0),
  ]

  signs.filter(it => it.1).map(it => "{it.0}")
}

test "a window gets its layouts on either side of each limit" {
  set_time_limit(120s)
  tab = open_link("/?quarry=moon")
  for (size, expected) in [
    ((559, 479), "stacked cramped small-bench small-notices"),
    ((559, 480), "stacked small-notices"),
    ((560, 479), "small-bench small-notices"),
    ((659, 658), "small-bench small-notices"),
    ((659, 659), "stacked small-notices"),
    ((660, 559), "small-notices"),
    ((660, 560), ""),
    ((760, 760), "stacked"),
    ((761, 1000), ""),
  ] {
    tab.resize(size.0, size.1)
    expect layouts(tab).join(" ") == expected
  }
}

// The extremes, the phones, and others that are drawn at random.
fn windows() -> List<(Int, Int)> {
  var rng = random.new(1)
  extremes = [320, 568, 760, 1600].flat_map(width => [300, 390, 700, 1000].map(it => (width, it)))
  extremes + List.filled_by(30, _ => (320 + rng.below(500), 300 + rng.below(300)))
}

fn is_inside(box: BoundingBox, size: (Int, Int)) -> Bool {
  0.0 <= box.x <= F64(size.0) - box.width and 0.0 <= box.y <= F64(size.1) - box.height
}

// What shows of each button. The panel scrolls, and cuts its own off at its edges.
fn buttons(tab: BrowserTab) -> List<BoundingBox> {
  panel = tab.bounding_box(css("aside"))
  in_panel = tab.bounding_boxes(css("aside button")).filter(it => it.overlaps(panel)).map(it => {
    (top, bottom) = (max(it.y, panel.y), min(it.y + it.height, panel.y + panel.height))
    BoundingBox { ..it, y: top, height: bottom - top - 0.01 }
  })

  in_panel + tab.bounding_boxes(css("button:not(aside button)"))
}

test "in any window, no button covers another, and the bench or sky has a third of each side" {
  set_time_limit(300s)
  (is_flying, has_touch) = (each(false, true), each(false, true))

  // This has the longest button in its report.
  find = cliffs(99_999)
  joined = Player.with_joined(Strain {}, find: find).tab
  tab = if has_touch { new_tab(has_touch: true) } else { joined }
  tab.set_reduced_motion(true)
  tab.visit("/")
  if is_flying { tab.click("Let it fly") }
  for size in windows() {
    tab.resize(size.0, size.1)
    canvas = tab.bounding_box(css(if is_flying { "#sky" } else { "#bench" }))
    expect is_inside(canvas, size)
    expect 3.0 * canvas.width >= F64(size.0) and 3.0 * canvas.height >= F64(size.1)

    boxes = buttons(tab)
    expect boxes.has(tab.bounding_box("New fossil"))
    for i, box in boxes {
      expect is_inside(box, size) and not boxes[..i].any(it => it.overlaps(box))
    }
  }
}

const any_notice = ".toast, [role=alert], .notice-board [role=status]"

// Whether there are notices, each wholly in view and clear of the others and the button.
fn are_notices_clear(tab: BrowserTab, size: (Int, Int), button: Str) -> Bool {
  (notices, kept_clear) = (tab.bounding_boxes(css(any_notice)), tab.bounding_box(button))
  for i, it in notices {
    if not is_inside(it, size) or (notices[..i] + [kept_clear]).any(other => other.overlaps(it)) {
      return false
    }
  }

  not notices.is_empty()
}

test "on a phone that's held sideways, the whole notice of a copied link shows" {
  set_time_limit(120s)
  size = each((640, 360), (568, 320))
  tab = new_tab(size: size, has_touch: true)
  tab.visit(friends_link)
  tab.click("Copy this animal's link")
  next_frame()
  expect are_notices_clear(tab, size, "Back to the bench")
}

test "on an upright phone, the whole warning about your own work shows, and you can still fly" {
  set_time_limit(120s)
  size = each((360, 700), (390, 664))
  tab = make_my_work(size: size, has_touch: true)
  tab.visit(friends_link)
  tab.tap("Back to the bench")

  // Let it fly takes that button's place, so a quicker tap would be half of a double one.
  wait(1s)
  expect are_notices_clear(tab, size, "Let it fly")
  tab.tap("Let it fly")
  expect is_flying(tab)
}

type Crowd = on_the_bench | in_flight

// Brings up every kind of notice that can show at once: of a broken link or of work at stake, of
// damage, of copying, and of a failure to save.
fn crowded_with_notices(crowd: Crowd) -> BrowserTab {
  tab = make_my_work(size: large_window, has_touch: true)
  tab.set_reduced_motion(true)
  tab.visit(friends_link)
  if crowd == :in_flight {
    for key in ["escape", "t"] { tab.press(key) }
    tab.visit("{friends_link}0")
    tab.click("Let it fly")
  }

  saved = tab.stored(:local, "notebook") else panic("nothing is saved")
  tab.store(:local, "notebook", saved.replace(`"digs":[`, `"digs":[7,`))
  for whose in ["animal", "puzzle", "puzzle"] { tab.click("Copy this {whose}'s link") }
  if crowd == :on_the_bench { tab.click("Back to the bench") }
  tab.set_storage_full(true)
  tab.click("Sound")
  next_frame()
  tab
}

test "in any window, every notice is wholly in view, and leaves the way to and from a flight clear" {
  set_time_limit(300s)
  crowd = each(Crowd.all)
  tab = crowded_with_notices(crowd)
  expect tab.texts(css("[data-kind=success]")).map(it => it.contains("still squashed")) == [true]

  button = if crowd == :in_flight { "Back to the bench" } else { "Let it fly" }
  for size in windows() {
    tab.resize(size.0, size.1)
    expect tab.count(css(any_notice)) >= 4 and are_notices_clear(tab, size, button)

    // Back to the bench scrolls with the report, so it could be anywhere in the panel.
    expect crowd != :in_flight or are_notices_clear(tab, size, css("aside"))
  }
}
