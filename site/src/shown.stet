// The bench as it's drawn, and all that's worked out from it. These follow a drag before it's let
// go.
import ./game
import ./moves
import ./rules/creature { Creature }
import ./rules/joining { Meeting }
import ./rules/readings { ClueReading }
import ./rules/verdict { judge }

pub live bench = moves.dragged_bench()
pub live verdict = judge(game.fossil, @bench.shape())
pub live creature = Creature(game.fossil, @bench.shape().strains)
pub live meeting = chosen_meeting()
pub live clue_readings = chosen_readings()

tested claim not game.is_flying or @verdict.is_whole()

// Slabs that fit are only shown as meeting while there's a drag to let go of.
fn chosen_meeting() -> Meeting? {
  found = try joining.meeting(game.fossil, @bench, try moves.chosen)
  if found.is_lined_up() and moves.drag is none { none } else { found }
}

fn chosen_readings() -> List<ClueReading> {
  slab = moves.chosen else return []
  readings.clue_readings(game.fossil, @verdict, slab)
}
