// Keeps this tab in step with the others, which share its notebook.
import ./entry
import ./game
import ./moves
import ./saving

task follow_their_saves {
  loop {
    await until saving.has_news
    if game.catch_up() { moves.cancel_drag() }
  }
}

// The notebook forgets the fossil that was open longest ago, so this one checks in as the player
// comes and goes, even if they've moved nothing. A tab is hidden when it's closed or reloaded too.
task follow_comings_and_goings {
  loop {
    entry.check_in(game.fossil.find)
    if game.switch_to_saved_bench() { moves.cancel_drag() }
    await Window.wait_for(["visibilitychange"])
  }
}
