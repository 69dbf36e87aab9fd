// The quarries that a fossil can come from, from the easiest to the hardest.
//
// A quarry's seed is part of every link and save from it, so it can never change. Each is a digit.
pub table Quarry | title: Str         | seed: Int | slab_count: Size | squeeze: F64 | has_guides: Bool {
  lagoon         | "Limestone Lagoon" | 0         | 3                | 1.28         | true
  cliffs         | "Shale Cliffs"     | 1         | 5                | 1.34         | true
  badlands       | "Chalk Badlands"   | 2         | 7                | 1.40         | true
  bed            | "Bone Bed"         | 4         | 5                | 1.34         | true
  fold           | "Mountain Fold"    | 3         | 9                | 1.46         | false
}

pub fn Quarry.has_bare_slabs(self) -> Bool { self == :bed }
