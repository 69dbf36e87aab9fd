// The button that wakes the animal.
import icons { Icon }
import ./game

pub view Launch() {
  <section aria-label="The animal" class="launch">
    <button
      id="fly"
      class.primary={game.verdict.is_whole()}
      disabled={not game.verdict.is_whole()}
      on.click={game.take_off()}
    >
      <Icon name={icons.feather}/>
      if game.verdict.is_whole() { "Let it fly" } else { "Join every slab to fly" }
    </button>
  </section>
}
