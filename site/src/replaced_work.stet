// The offer to bring back each bench of the player's that a friend's animal replaced.
import icons { Icon }
import ./commands
import ./game
import ./rules/verdict { judge }

pub view ReplacedWork() {
  <section aria-label="Replaced work" class="replaced">
    <small>
      "A friend's animal replaced your work here."
      if game.replaced_work.size > 1 { " The earliest is first." }
    </small>
    <ol>
      for i, work in game.replaced_work key i {
        count = game.fossil.slabs.size
        joins = count - judge(game.fossil, work.shape()).group_count
        <li>
          <button disabled={work.looks_like(game.resting)} on.click={commands.bring_back(work)}>
            <Icon name={icons.archive_restore}/>
            "Bring back my work "
            <small>"{joins} of {count - 1} joins"</small>
          </button>
        </li>
      }
    </ol>
  </section>
}
