// The bench, with the slabs on it.
import browser
import ../rules/badges
import ../rules/bench { Bench }
import ../rules/camera { Camera }
import ../rules/drag { Drag, Handles }
import ../rules/fossil { Fossil }
import ../rules/joining { Meeting }
import ../rules/pairs { Pair }
import ../rules/plane { Matrix, Point, point }
import ../rules/readings { ClueReading }
import ../rules/shells { full_shell_radius }
import ./clue_marks
import ./guides
import ./handles
import ./ink { Pen, add_line, line, shape, stroke }
import ./numbers
import ./slab { Artwork, Lens }

// All that the picture depends on, apart from the fossil. It's repainted when this changes.
pub data Scene {
  bench: Bench,
  camera: Camera,
  size: Point,
  chosen: Int?,
  drag: Drag?,
  meeting: Meeting?,
  marked: Pair?,
  clue_readings: List<ClueReading>,
  shows_numbers: Bool,
}

pub fn paint(pen: Pen, fossil: Fossil, artwork: Artwork, scene: Scene) {
  grid(pen, scene.camera, scene.size)
  order = drag.stacking(scene.bench, scene.chosen)
  var done = 0
  while done < order.size {
    count = scene.bench.group_of(order[done]).size
    group(pen, fossil, artwork, scene, order[done..done + count])
    done += count
  }

  if scene.meeting is some(meeting) { glow(pen, fossil, scene, meeting) }
  if scene.chosen is some(slab) {
    handles.paint(pen, Handles.round(scene.bench, slab, scene.camera), scene.drag)
  }

  if scene.shows_numbers {
    for label in artwork.labels {
      badge = badges.badge_for(
        label,
        fossil,
        scene.bench,
        scene.camera,
        scene.chosen,
        dragging: scene.drag,
      )
      if badge is some(it) { numbers.paint(pen, it) }
    }
  }

  // The marks go last, since on a phone the handles cover much of a slab.
  if scene.chosen is some(slab) {
    clue_marks.paint_length_marks(pen, fossil, scene.bench, scene.camera, slab, scene.clue_readings)
  }
}

// The undersides go first, so that joined slabs cast no shadows on each other.
fn group(pen: Pen, fossil: Fossil, artwork: Artwork, scene: Scene, slabs: [Int]) {
  lift = if scene.drag is some(it) and slabs.has(it.slab) { 8.0 } else { 0.0 }
  for slab in slabs {
    artwork.paint_underside(pen, slab, lens_of(fossil, scene, slab), 9.0 * scene.camera.scale, lift)
  }

  for slab in slabs { top(pen, fossil, artwork, scene, slab) }
}

fn top(pen: Pen, fossil: Fossil, artwork: Artwork, scene: Scene, slab: Int) {
  (lens, pose, camera) = (lens_of(fossil, scene, slab), scene.bench.pose(slab), scene.camera)
  artwork.paint_top(pen, slab, lens)
  if not scene.clue_readings.is_empty() {
    artwork.paint_on(
      pen,
      slab,
      lens,
      () => clue_marks.paint_clue_bones(pen, fossil, slab, scene.clue_readings),
    )
  }

  if scene.marked is some(pair) {
    artwork.paint_on(pen, slab, lens, () => guides.paint_pair(pen, fossil, slab, pair))
  }

  if fossil.find.quarry.has_guides {
    artwork.paint_on(pen, slab, lens, () => guides.paint_seam_marks(pen, fossil, scene.bench, slab))
  }

  if fossil.find.quarry.has_guides and not fossil.slabs[slab].is_bare() {
    (center, radius) = (camera.to_screen(pose.at), full_shell_radius * camera.scale)
    guides.paint_circle(pen, center, radius, pose.strain, is_chosen: scene.chosen == slab)
  }

  if scene.chosen == slab {
    stroke(
      pen,
      shape(scene.bench.outline(fossil, slab).map(it => camera.to_screen(it))),
      "#6fd0f7",
      2.0,
    )
  }
}

// Both sides of a seam light up: green if they'll join when let go, and amber if they need turning.
fn glow(pen: Pen, fossil: Fossil, scene: Scene, meeting: Meeting) {
  color = if meeting.is_lined_up() { "80 235 140" } else { "255 170 50" }
  for slab in [meeting.moving, meeting.staying] {
    edge =
      line(meeting.seam.line.map(it => scene.camera.to_screen(scene.bench.place(fossil, slab, it))))
    stroke(pen, edge, "rgb({color} / 0.35)", 14.0)
    stroke(pen, edge, "rgb({color})", 4.0)
  }
}

fn lens_of(fossil: Fossil, scene: Scene, slab: Int) -> Lens {
  (matrix, scale) = (scene.bench.pose(slab).matrix(), scene.camera.scale)
  Lens {
    matrix: Matrix { x: matrix.x * scale, y: matrix.y * scale },
    origin: scene.camera.to_screen(scene.bench.place(fossil, slab, point(0.0, 0.0))),
  }
}

// The mat is ruled in squares of 10 cm.
fn grid(pen: Pen, camera: Camera, size: Point) {
  spacing = 100.0 * camera.scale
  lines = Path2D()
  var at = camera.origin.map(it => it.floor_mod(spacing))
  while at.x < size.x or at.y < size.y {
    add_line(lines, [point(at.x, 0.0), point(at.x, size.y)])
    add_line(lines, [point(0.0, at.y), point(size.x, at.y)])
    at += spacing
  }

  stroke(pen, lines, "rgb(190 230 220 / 0.07)", 1.0)
}
