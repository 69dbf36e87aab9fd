import icons { Icon }
import ./game
import ./quarries { QuarryDialog }
import ./stage { Stage }

var is_choosing = false

view Page() {
  <div class="game dark">
    <header>
      <hgroup>
        <h1>"Unsquash the Pterosaur"</h1>
        <p>"{game.fossil.find.quarry.title}, find no. {game.fossil.find.number}"</p>
      </hgroup>
      <button aria-label="New fossil" on.click={@is_choosing = true}>
        <Icon name={icons.pickaxe}/>
        <span class="wide-only">"New fossil"</span>
      </button>
    </header>
    <main><Stage/></main>
    if @is_choosing { <QuarryDialog on.close={@is_choosing = false}/> }
  </div>
}
