import widgets/dialog
import widgets/shortcuts
import ./commands
import ./rules/verdict { alike_enough, round_enough }

pub view HelpDialog(on.close) {
  <dialog.Dialog aria-label="How to play" on.close={on.close()}>
    <h2>"How to play"</h2>
    <p>
      "Rock gets squeezed over the ages, and so do the fossils in it. Each of these slabs was "
      "flattened in a different direction. Its shells were once round, so they show you which."
    </p>
    <ol>
      <li>
        <strong>"Stretch. "</strong>
        "Pick a slab, and pull its ring outward until the shell is a circle. The slab narrows as "
        "it lengthens, so its area never changes."
      </li>
      <li>
        <strong>"Turn and join. "</strong>
        "Turn it by the knob, and drag it against a neighbor. You can still stretch it afterward."
      </li>
      <li>
        <strong>"Let it fly. "</strong>
        "It flies with whatever shape you gave it. It's accepted if every shell is at least "
        "{round_enough}% round and each pair of wing bones is at least {alike_enough}% alike, "
        "whichever way it faces."
      </li>
    </ol>
    <details>
      <summary>"Keys"</summary>
      <shortcuts.Sheet commands={commands.all}/>
    </details>
    <footer><button class="primary" autofocus on.click={on.close()}>"Got it"</button></footer>
  </dialog.Dialog>
}
