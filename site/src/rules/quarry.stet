// The quarries that a fossil can come from, from the easiest to the hardest.
pub table Quarry | title: Str         | slab_count: Size | squeeze: F64 | has_guides: Bool {
  lagoon         | "Limestone Lagoon" | 3                | 1.28         | true
  cliffs         | "Shale Cliffs"     | 5                | 1.34         | true
  badlands       | "Chalk Badlands"   | 7                | 1.40         | true
  fold           | "Mountain Fold"    | 9                | 1.46         | false
}
