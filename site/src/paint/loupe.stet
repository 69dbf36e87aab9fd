// A close look at the chosen slab's shell.
import ../rules/fossil { Fossil }
import ../rules/plane { Matrix, point }
import ../rules/pose { Pose }
import ../rules/shells { full_shell_radius }
import ./guides
import ./ink { Pen }
import ./slab { Artwork, Lens }

pub const width = 132.0

const scale = 1.15

pub fn paint(pen: Pen, fossil: Fossil, artwork: Artwork, slab: Int, pose: Pose) {
  ink.begin(pen, point(width, width))
  center = point(width, width) / 2.0
  matrix = Matrix { x: pose.matrix().x * scale, y: pose.matrix().y * scale }
  artwork.paint_top(pen, slab, Lens {
    matrix,
    origin: center - matrix.apply(fossil.slabs[slab].pivot()),
  })

  if fossil.find.quarry.has_guides {
    guides.paint_circle(pen, center, full_shell_radius * scale, pose.strain, is_chosen: true)
  }
}
