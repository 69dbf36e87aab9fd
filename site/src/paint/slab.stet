// A slab's picture. It's built once in the fossil's true shape, and drawn through the slab's pose.
import browser
import ../rules/bone { Bone }
import ../rules/fossil { Find, Fossil }
import ../rules/fragments { Fragment }
import ../rules/labels { Label }
import ../rules/plane { Matrix, Point, point }
import ./ink { Pen, add_line, fill, shape, stroke, through }
import ./rock { Rock }
import ./shell { ShellArt }

// A fragment is drawn a few steps past its ends, and the slab's edge then trims it to the crack.
const overhang = 4

type SlabArt {
  outline: Path2D,
  bones: Path2D,
  gleams: Path2D,
  joints: Path2D,
  shells: List<ShellArt>,
}

pub type Artwork {
  pub readonly find: Find,
  pub readonly labels: List<Label>,
  rock: Rock,
  slabs: List<SlabArt>,
}

// Where a slab is on a canvas: a point of the true fossil is drawn at `origin + matrix * point`.
pub data Lens { matrix: Matrix, origin: Point }

pub fn Artwork.new(fossil: Fossil) -> Artwork {
  slabs = fossil.slabs.map(it => SlabArt {
    outline: shape(it.outline),
    bones: Path2D(),
    gleams: Path2D(),
    joints: Path2D(),
    shells: it.shells().map(shell => ShellArt(shell)),
  })

  for it in fossil.bones {
    for fragment in it.fragments {
      add_ribbon(slabs[fragment.slab].bones, it.bone, fragment, 1.0)
      add_ribbon(slabs[fragment.slab].gleams, it.bone, fragment, 0.36)
      if fragment.from == 0 and it.bone.part != :other {
        add_joint(slabs[fragment.slab].joints, it.bone)
      }
    }
  }

  labels = List.filled_by(slabs.size, slab => Label(fossil, slab))
  Artwork { find: fossil.find, labels, rock: Rock(fossil), slabs }
}

fn add_ribbon(path: Path2D, bone: Bone, fragment: Fragment, thickness: F64) {
  last = bone.step_count()
  var near = List<Point>(), far = List<Point>()
  for i in max(fragment.from - overhang, 0)..=min(fragment.to + overhang, last) {
    along = bone.sections[min(i + 1, last)].center - bone.sections[max(i - 1, 0)].center
    across = along.normalize_or_zero().perpendicular() * (bone.sections[i].radius * thickness)
    near.push(bone.sections[i].center + across)
    far.push(bone.sections[i].center - across)
  }

  add_line(path, near + far.reversed())
  path.close_path()
}

// A dark line where a bone begins, so that it doesn't run into the one before.
fn add_joint(path: Path2D, bone: Bone) {
  (start, next) = (bone.sections[0], bone.sections[1])
  across = (next.center - start.center).normalize_or_zero().perpendicular() * next.radius
  add_line(path, [start.center - across, start.center + across])
}

// The slab's shadow, and then the side that shows below its top. `lift` is in pixels.
pub fn Artwork.paint_underside(self, pen: Pen, slab: Int, lens: Lens, thickness: F64, lift: F64) {
  outline = @slabs[slab].outline
  through(pen, lens.matrix, lens.origin + point(0.4, 1.0) * (1.4 * thickness + lift), () => {
    // A few strokes look much like a blur, and are far quicker.
    for width in [24.0, 15.0, 7.0] { stroke(pen, outline, "rgb(0 0 0 / 0.09)", width) }
    fill(pen, outline, "rgb(0 0 0 / 0.3)")
  })

  through(
    pen,
    lens.matrix,
    lens.origin + point(0.4, 1.0) * thickness,
    () => fill(pen, outline, "#6b5738"),
  )
  through(pen, lens.matrix, lens.origin + point(0.2, 0.5) * thickness, () => {
    fill(pen, outline, "#8d7750")
  })
}

pub fn Artwork.paint_top(self, pen: Pen, slab: Int, lens: Lens) {
  art = @slabs[slab]

  // The light comes from the top left of the screen, however the slab is turned.
  to_light = lens.matrix.inverse().apply(point(-0.5, -0.8)).normalize_or_zero()
  @paint_on(pen, slab, lens, () => {
    @rock.paint(pen)
    stroke(pen, art.outline, "rgb(120 84 36 / 0.12)", 16.0)
    shifted(pen, to_light * -1.8, () => stroke(pen, art.outline, "rgb(255 252 238 / 0.6)", 2.4))
    for shell in art.shells { shell.paint(pen) }

    stroke(pen, art.bones, "rgb(150 92 34 / 0.16)", 9.0)
    shifted(pen, to_light * -2.0, () => fill(pen, art.bones, "rgb(50 28 8 / 0.35)"))
    stroke(pen, art.bones, "#2c180b", 1.8)
    fill(pen, art.bones, "#5d3719")
    shifted(pen, to_light, () => fill(pen, art.gleams, "#9a6a3a"))
    stroke(pen, art.joints, "#241307", 2.4)
    stroke(pen, art.outline, "rgb(70 48 20 / 0.7)", 1.8)
  })
}

// Draws on a slab's top, in the true fossil's coordinates.
pub fn Artwork.paint_on(self, pen: Pen, slab: Int, lens: Lens, draw: fn()) {
  through(pen, lens.matrix, lens.origin, () => {
    pen.clip(@slabs[slab].outline)
    draw()
  })
}

fn shifted(pen: Pen, offset: Point, draw: fn()) {
  pen.translate(offset.x, offset.y)
  draw()
  pen.translate(-offset.x, -offset.y)
}
