// The dialog for choosing where to dig next.
import widgets/dialog
import ./address
import ./game
import ./rules/quarry { Quarry }
import ./saving

table blurb(quarry: Quarry) -> Str {
  :lagoon   => "Gently squeezed. A good place to learn."
  :cliffs   => "More cracks, and a harder squeeze."
  :badlands => "Shattered, with shells twice as long as they're wide."
  :bed      => "Two slabs have no shell. Match their bones to the other side's."
  :fold     => "No paint marks or roundness gauge. Trust your eye, and the wings."
}

pub view QuarryDialog(on.close) {
  <dialog.Dialog aria-label="Dig up a new fossil" on.close={on.close()}>
    <h2>"Dig up a new fossil"</h2>
    <p class="muted">
      "Each one is a different animal. Your browser's Back button returns to this one."
    </p>
    <div class="quarries">
      for place in Quarry.all {
        <button
          class="plain quarry quarry-{place.name}"
          aria-label={place.title}
          on.click={
            address.dig_in(place)
            on.close()
          }
        >
          <span class="slab-count">"{place.slab_count}" <small>"slabs"</small></span>
          <span>
            <strong>{place.title}</strong>
            <small>{blurb(place)}</small>
            if saving.notebook.tally(place) is some(tally) {
              <small class="success">"{tally.count} restored, at best {tally.best}% round"</small>
            }
          </span>
        </button>
      }
    </div>
    <footer><button on.click={on.close()}>"Cancel"</button></footer>
  </dialog.Dialog>
}
