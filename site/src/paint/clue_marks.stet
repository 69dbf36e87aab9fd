// A picked bare slab's clue bones and their twins, and the marks to pull the bones to.
import ../rules/bench { Bench }
import ../rules/camera { Camera }
import ../rules/fossil { Fossil }
import ../rules/readings { ClueReading }
import ./guides
import ./ink { Pen, line, stroke }

// A clue bone has the same color as its twin, its mark and its row in the panel.
pub table Tint | color: Literal {
  yellow       | "#ffd21f"
  cyan         | "#35e0e8"
  violet       | "#c39bff"
}

const dark = "#1c1006"

// Picks out whatever this slab carries of them. Draws in the true fossil's coordinates.
pub fn paint_clue_bones(pen: Pen, fossil: Fossil, slab: Int, readings: [ClueReading]) {
  for i, it in readings {
    path = guides.path_of(fossil, slab, it.bone.pair)
    stroke(pen, path, dark, 13.0)
    stroke(pen, path, Tint.all[i].color, 8.0)
  }
}

// Each mark is a bar across its bone's line. One that the bone falls short of has a thread to it.
pub fn paint_length_marks(
  pen: Pen,
  fossil: Fossil,
  bench: Bench,
  camera: Camera,
  slab: Int,
  readings: [ClueReading],
) {
  for i, it in readings {
    bone = fossil.bone(it.bone).bone
    start = camera.to_screen(bench.place(fossil, slab, bone.start()))
    end = camera.to_screen(bench.place(fossil, slab, bone.end()))
    along = (end - start).normalize_or_zero()
    mark = start + along * (it.twin_length() * camera.scale)
    across = along.perpendicular() * max(22.0 * camera.scale, 8.0)
    path = line([mark - across, mark + across])
    if it.length() < it.twin_length() { ink.add_line(path, [end, mark]) }
    stroke(pen, path, dark, 5.0)
    stroke(pen, path, Tint.all[i].color, 3.0)
  }
}
