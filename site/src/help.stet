import widgets/dialog
import widgets/shortcuts
import ./commands
import ./rules/verdict { alike_enough, round_enough }

pub view HelpDialog(on.close) {
  <dialog.Dialog aria-label="How to play" on.close={on.close()}>
    <h2>"How to play"</h2>
    <p>
      "Rock gets squeezed over the ages, and so do the fossils in it. Each of these slabs was "
      "flattened in a different direction. Its shells were once round, so they show you which."
    </p>
    <ol>
      <li>
        <strong>"Stretch. "</strong>
        "Pick a slab, and pull its ring outward until the shell is a circle. The slab narrows as "
        "it lengthens, so its area never changes."
      </li>
      <li>
        <strong>"Turn and join. "</strong>
        "Turn it by the knob, and drag it against a neighbor. You can still stretch it afterward."
      </li>
      <li>
        <strong>"Let it fly. "</strong>
        "It flies with whatever shape you gave it. It's accepted if every shell is at least "
        "{round_enough}% round and each pair of bones is at least {alike_enough}% alike, "
        "whichever way it faces."
      </li>
    </ol>
    <p>
      <strong>"Bare slabs. "</strong>
      "In Bone Bed two slabs have no shell, but the animal's two sides were once alike. Pick a bare "
      "slab to see its clue bones, and their twins on other slabs. Make those slabs round first. "
      "Then pull along a bone that's too short, or across one that's too long, until each meets "
      "its mark. Go a little at a time. If the slab stops stretching before they match, it was "
      "pulled too far the wrong way, so undo that."
    </p>
    <details>
      <summary>"Keys"</summary>
      <shortcuts.Sheet commands={commands.all}/>
    </details>
    <footer><button class="primary" autofocus on.click={on.close()}>"Got it"</button></footer>
  </dialog.Dialog>
}
