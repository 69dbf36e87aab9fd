// The surface of the rock, painted once for the whole fossil, so that it runs on across the cracks.
import browser
import math { tau }
import random { Rng }
import ../rules/bone { Side }
import ../rules/chance { within }
import ../rules/fossil { Fossil }
import ../rules/plane { Bounds, Point, direction, point }
import ../rules/quarry { Quarry }
import ./ink { Pen, add_line, fill, line, stroke }

const pixels_per_mm = 1.5

pub data Rock { picture: HTMLCanvasElement, bounds: Bounds }

table stone_color(quarry: Quarry) -> Str {
  :lagoon   => "#e6d2a6"
  :cliffs   => "#c3c4b8"
  :badlands => "#eee4cf"
  :bed      => "#b0c4d8"
  :fold     => "#dcb08c"
}

pub fn Rock.new(fossil: Fossil) -> Rock {
  bounds = Bounds.round(fossil.slabs.flat_map(it => it.outline))
  picture = document.create_element("canvas")
  picture.width = (bounds.size().x * pixels_per_mm).ceil()
  picture.height = (bounds.size().y * pixels_per_mm).ceil()
  if picture.get_context("2d") is some(pen) {
    pen.fill_style = stone_color(fossil.find.quarry)
    pen.fill_rect(0, 0, picture.width, picture.height)
    pen.scale(pixels_per_mm, pixels_per_mm)
    pen.translate(-bounds.low.x, -bounds.low.y)

    var rng = fossil.find.rng(:rock_surface)
    stains(pen, edit rng, bounds)
    layers(pen, edit rng, bounds)
    for side in [Side.left, Side.right] { membrane(pen, fossil, side) }
    grit(pen, edit rng, bounds)
    dendrites(pen, edit rng, fossil)
  }

  Rock { picture, bounds }
}

pub fn Rock.paint(self, pen: Pen) {
  size = @bounds.size()
  pen.draw_image(@picture, @bounds.low.x, @bounds.low.y, size.x, size.y)
}

fn anywhere(edit rng: Rng, bounds: Bounds) -> Point {
  bounds.low + bounds.size() * point(rng.float(), rng.float())
}

fn stains(pen: Pen, edit rng: Rng, bounds: Bounds) {
  for i in 0..110 {
    (at, radius) = (anywhere(edit rng, bounds), within(edit rng, 30.0, 150.0))
    color = ["176 112 48", "255 250 232", "120 104 84"][i % 3]
    wash = pen.create_radial_gradient(at.x, at.y, 0, at.x, at.y, radius)
    wash.add_color_stop(0, "rgb({color} / {within(edit rng, 0.06, 0.2)})")
    wash.add_color_stop(1, "rgb({color} / 0)")
    pen.fill_style = wash
    pen.fill_rect(at.x - radius, at.y - radius, 2.0 * radius, 2.0 * radius)
  }
}

// The little ledges where a thin layer has flaked away.
fn layers(pen: Pen, edit rng: Rng, bounds: Bounds) {
  for _ in 0..16 {
    var at = anywhere(edit rng, bounds), angle = tau * rng.float(), points = List<Point>()
    for _ in 0..60 {
      points.push(at)
      angle += within(edit rng, -0.2, 0.2)
      at += direction(angle + within(edit rng, -0.8, 0.8)) * 7.0
    }

    stroke(pen, line(points), "rgb(90 64 30 / 0.13)", 1.4)
    stroke(pen, line(points.map(it => it + 1.3)), "rgb(255 255 245 / 0.3)", 1.2)
  }
}

// The faint print of a wing's skin, from the shoulder out to the wingtip and back to the knee.
fn membrane(pen: Pen, fossil: Fossil, side: Side) {
  var front: List<Point> = [point(0.0, 0.0)], knee = point(0.0, 0.0)
  for it in fossil.bones {
    if it.bone.side != side { continue }
    end = it.bone.sections[it.bone.step_count()].center
    if it.bone.part is :upper_arm | :forearm | :hand | :wing_finger { front.push(end) }
    if it.bone.part == :thigh { knee = end }
  }

  tip = front[front.size - 1]
  skin = Path2D()
  add_line(skin, front)
  skin.quadratic_curve_to(0.6 * tip.x, 40.0, knee.x, knee.y + 30.0)
  skin.line_to(0, knee.y - 30.0)
  fill(pen, skin, "rgb(140 84 36 / 0.17)")
}

fn grit(pen: Pen, edit rng: Rng, bounds: Bounds) {
  for color in ["rgb(70 48 24 / 0.2)", "rgb(255 255 250 / 0.35)"] {
    pen.fill_style = color
    for _ in 0..5000 {
      (at, size) = (anywhere(edit rng, bounds), 0.6 + 1.8 * rng.float().powi(4))
      pen.fill_rect(at.x, at.y, size, size)
    }
  }
}

// Manganese creeps in from the cracks, and leaves shapes like tiny ferns.
fn dendrites(pen: Pen, edit rng: Rng, fossil: Fossil) {
  ferns = Path2D()
  for slab in fossil.slabs {
    for _ in 0..3 {
      root = rng.choice(slab.outline) else continue
      branch(ferns, edit rng, root, plane.angle_of(slab.pivot() - root), 5)
    }
  }

  stroke(pen, ferns, "rgb(52 40 36 / 0.42)", 0.8)
}

fn branch(path: Path2D, edit rng: Rng, from: Point, angle: F64, depth: Int) {
  to = from + direction(angle) * within(edit rng, 3.0, 4.0 + 1.6 * F64(depth))
  add_line(path, [from, to])
  if depth == 0 { return }
  for spread in [-0.7, 0.0, 0.7] {
    if rng.chance(0.62) {
      branch(path, edit rng, to, angle + spread * rng.float(), depth - 1)
    }
  }
}
