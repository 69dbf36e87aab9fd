// The pictures of the fossil's slabs, which take a moment to make and are shared by every canvas.
import ./game
import ./paint/slab { Artwork }

var latest: Artwork? = none

pub fn artwork() -> Artwork {
  if @latest is some(it) and it.find == game.fossil.find { return it }

  made = Artwork(game.fossil)
  @latest = copy made
  made
}
