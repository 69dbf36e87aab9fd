// The bench, with the slabs on it.
import browser
import ../rules/bench { Bench }
import ../rules/camera { Camera }
import ../rules/fossil { Fossil }
import ../rules/plane { Matrix, Point, point }
import ./ink { Pen, add_line, stroke }
import ./slab { Artwork, Lens }

// All that the picture depends on, apart from the fossil. It's repainted when this changes.
pub data Scene { bench: Bench, camera: Camera, size: Point }

pub fn paint(pen: Pen, fossil: Fossil, artwork: Artwork, scene: Scene) {
  grid(pen, scene.camera, scene.size)
  thickness = 9.0 * scene.camera.scale
  for slab in 0..fossil.slabs.size {
    artwork.paint_underside(pen, slab, lens_of(fossil, scene, slab), thickness, 0.0)
    artwork.paint_top(pen, slab, lens_of(fossil, scene, slab))
  }
}

fn lens_of(fossil: Fossil, scene: Scene, slab: Int) -> Lens {
  (matrix, scale) = (scene.bench.pose(slab).matrix(), scene.camera.scale)
  Lens {
    matrix: Matrix { x: matrix.x * scale, y: matrix.y * scale },
    origin: scene.camera.to_screen(scene.bench.place(fossil, slab, point(0.0, 0.0))),
  }
}

// The mat is ruled in squares of 10 cm.
fn grid(pen: Pen, camera: Camera, size: Point) {
  spacing = 100.0 * camera.scale
  lines = Path2D()
  var at = camera.origin.map(it => it.floor_mod(spacing))
  while at.x < size.x or at.y < size.y {
    add_line(lines, [point(at.x, 0.0), point(at.x, size.y)])
    add_line(lines, [point(0.0, at.y), point(size.x, at.y)])
    at += spacing
  }

  stroke(pen, lines, "rgb(190 230 220 / 0.07)", 1.0)
}
