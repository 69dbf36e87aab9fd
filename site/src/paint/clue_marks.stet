// A picked bare slab's clue bones and their twins.

// A clue bone has the same color as its twin, its mark and its row in the panel.
pub table Tint | color: Literal {
  yellow       | "#ffd21f"
  cyan         | "#35e0e8"
  violet       | "#c39bff"
}
