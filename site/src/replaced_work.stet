// The warning that a friend's animal will replace the player's work, and the offer to bring back
// each bench that one has replaced.
import icons { Icon }
import ./commands
import ./entry
import ./friend
import ./game
import ./rules/verdict { judge }
import ./warning

live is_work_at_stake = friend.work_at_stake(game.fossil.find) is not none

task warn_of_work_at_stake {
  run while @is_work_at_stake and not game.is_flying

  await warning.show(
    "A move here replaces your own work on this fossil. “Bring back my work” will restore it."
  )
}

pub view ReplacedWork() {
  <section aria-label="Replaced work" class="replaced">
    <small>
      "A friend's animal replaced your work here."
      if entry.replaced_work.size > 1 { " The earliest is first." }
    </small>
    <ol>
      for i, work in entry.replaced_work key i {
        count = game.fossil.slabs.size
        joins = count - judge(game.fossil, work.shape()).group_count
        <li>
          <button disabled={work.looks_like(game.resting)} on.click={commands.bring_back(work)}>
            <Icon name={icons.archive_restore}/>
            "Bring back my work "
            <small>"{joins} of {count - 1} joins"</small>
          </button>
        </li>
      }
    </ol>
  </section>
}
