// The page. It imports opening and other_tabs only so that their tasks run.
import icons { Icon }
import widgets/toasts
import widgets/tooltips
import ./commands
import ./entry
import ./game
import ./gauges { Calipers, Checklist }
import ./help { HelpDialog }
import ./launch { Launch, Sketch }
import ./opening
import ./other_tabs
import ./quarries { QuarryDialog }
import ./replaced_work { ReplacedWork }
import ./report { Report }
import ./sharing { BrowserCopier, Copier }
import ./shown
import ./slab_tools { SlabTools }
import ./sound
import ./stage { Stage }

with Copier = BrowserCopier {}

var is_choosing = false
var shows_help = false

view Page() {
  <div class="game dark" on.keydown={commands.press(event)}>
    <Header/>
    <main>
      <Stage/>
      <Panel/>
    </main>
    if @is_choosing { <QuarryDialog on.close={@is_choosing = false}/> }
    if @shows_help { <HelpDialog on.close={@shows_help = false}/> }
    <toasts.ToastList/>
    <tooltips.Tooltips/>
  </div>
}

view Panel() {
  <div class="panel">
    <aside tabindex="-1" key={game.is_flying}>
      if game.is_flying {
        <Report/>
      } else {
        <SlabTools/>
        if not entry.replaced_work.is_empty() { <ReplacedWork/> }
        <Checklist/>
        <Calipers/>
        <Sketch/>
        if not shown.verdict.is_whole() { <Launch/> }
      }
    </aside>
    // Once it can be pressed, it stays in view however small the panel is.
    if shown.verdict.is_whole() and not game.is_flying { <Launch/> }
  </div>
}

view Header() {
  <header>
    <hgroup>
      <h1>"Unsquash the Pterosaur"</h1>
      <p>"{game.fossil.find.quarry.title}, find no. {game.fossil.find.number}"</p>
    </hgroup>
    <div class="row">
      <button
        class="ghost icon"
        aria-label="Sound"
        data-tip="Sound"
        aria-pressed={sound.is_on}
        on.click={sound.toggle()}
      >
        <Icon name={if sound.is_on { icons.volume_2 } else { icons.volume_x }}/>
      </button>
      <button
        class="ghost icon"
        aria-label="How to play"
        data-tip="How to play"
        on.click={@shows_help = true}
      >
        <Icon name={icons.circle_question_mark}/>
      </button>
      <button aria-label="New fossil" on.click={@is_choosing = true}>
        <Icon name={icons.pickaxe}/>
        <span class="wide-only">"New fossil"</span>
      </button>
    </div>
  </header>
}
