// What the museum makes of the animal, shown while it flies.
import icons { Icon }
import ./address
import ./game
import ./launch { Sketch }
import ./rules/creature { Creature }
import ./rules/naming
import ./rules/quarry { Quarry }
import ./rules/verdict { Verdict, alike_enough, round_enough }
import ./rules/wording
import ./sharing { Links }
import ./shown

pub view Report() {
  live is_accepted = shown.verdict.is_accepted()
  live epithet = naming.epithet(shown.creature, Creature.original(game.fossil), @is_accepted)

  <section aria-label="The museum's report" class="report">
    <p class="stamp" class.success={@is_accepted}>
      if @is_accepted { "Accepted" } else { "Not accepted yet" }
    </p>
    <hgroup>
      <h2>"{naming.genus(game.fossil.find)} {@epithet.name}"</h2>
      <p>"“{@epithet.meaning}”"</p>
    </hgroup>
    <p>{@epithet.remark}</p>
    <dl>
      <Figure label="Wingspan" text="{(shown.creature.wingspan() / 1000.0).to_fixed(2)} m"/>
      <Figure label="Shell roundness" text="{shown.verdict.accuracy()}%"/>
      <Figure label="Left wing" text="{shown.creature.left.wing_length().to_fixed(0)} mm"/>
      <Figure label="Right wing" text="{shown.creature.right.wing_length().to_fixed(0)} mm"/>
    </dl>
    if not @is_accepted { <Faults verdict={shown.verdict}/> }
    <div class="wide-only"><Sketch/></div>
    <Choices is_accepted={@is_accepted}/>
    <Links/>
  </section>
}

view Figure(label: Str, text: Str) {
  <div><dt>{label}</dt><dd>{text}</dd></div>
}

view Faults(verdict: Verdict) {
  live slabs = verdict.oval_slabs()
  live pairs = verdict.unmatched_pairs()

  <ul class="faults">
    if not @slabs.is_empty() {
      <li>"Under {round_enough}% round: the shells on {wording.slabs(@slabs)}."</li>
    }
    if not @pairs.is_empty() {
      <li>
        "Under {alike_enough}% alike:"
        <ul>
          for pair in @pairs {
            <li>"{pair.phrase} on {wording.slabs(game.fossil.slabs_of(pair))}"</li>
          }
        </ul>
      </li>
    }
  </ul>
}

view Choices(is_accepted: Bool) {
  live here = game.fossil.find.quarry
  live next = Quarry.all.get(Int(@here) + 1) else @here

  <div class="choices">
    if is_accepted {
      <button class="primary" autofocus on.click={address.dig_in(@next)}>
        <Icon name={icons.pickaxe}/>
        "Next: {@next.title}"
      </button>
    }
    <button class.primary={not is_accepted} autofocus={not is_accepted} on.click={game.land()}>
      "Back to the bench"
    </button>
  </div>
}
