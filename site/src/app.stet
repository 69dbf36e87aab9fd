// The page. It imports opening and other_tabs only so that their tasks run.
import icons { Icon }
import widgets/toasts
import widgets/tooltips
import ./commands
import ./entry
import ./game
import ./gauges { Calipers, Checklist }
import ./help { HelpDialog }
import ./launch { JoinFirst, Launch, Sketch }
import ./opening
import ./other_tabs
import ./quarries { QuarryDialog }
import ./replaced_work { ReplacedWork }
import ./report { Report }
import ./sharing { BrowserCopier, Copier }
import ./shown
import ./slab_tools { SlabTools }
import ./sound
import ./stage { Stage }

with Copier = BrowserCopier {}

var is_choosing = false
var shows_help = false

view Page() {
  <div class="game dark" on.keydown={commands.press(event)}>
    <Header/>
    <main>
      <Stage/>
      <Panel/>
    </main>
    if @is_choosing { <QuarryDialog on.close={@is_choosing = false}/> }
    if @shows_help { <HelpDialog on.close={@shows_help = false}/> }
    <toasts.ToastList/>
    <tooltips.Tooltips/>
  </div>
}

type Phase = in_pieces | whole | flying

view Panel() {
  live phase: Phase = if game.is_flying {
    :flying
  } else if shown.verdict.is_whole() {
    :whole
  } else {
    :in_pieces
  }

  <div class="panel">
    <aside tabindex="-1" key={@phase == :flying}>
      if @phase == :flying {
        <Report/>
      } else {
        <SlabTools/>
        if not entry.replaced_work.is_empty() { <ReplacedWork/> }
        <Checklist/>
        <Calipers/>
        <Sketch/>
        if @phase == :in_pieces { <JoinFirst/> }
      }
    </aside>
    // This is outside the part that scrolls, so it stays in view however small the panel is.
    if @phase == :whole { <Launch/> }
  </div>
}

view Header() {
  <header>
    <hgroup>
      <h1>"Unsquash the Pterosaur"</h1>
      <p>"{game.fossil.find.quarry.title}, find no. {game.fossil.find.number}"</p>
    </hgroup>
    <div class="row">
      <button
        class="ghost icon"
        aria-label="Sound"
        data-tip="Sound"
        aria-pressed={sound.is_on}
        on.click={sound.toggle()}
      >
        <Icon name={if sound.is_on { icons.volume_2 } else { icons.volume_x }}/>
      </button>
      <button
        class="ghost icon"
        aria-label="How to play"
        data-tip="How to play"
        on.click={@shows_help = true}
      >
        <Icon name={icons.circle_question_mark}/>
      </button>
      <button aria-label="New fossil" on.click={@is_choosing = true}>
        <Icon name={icons.pickaxe}/>
        <span class="wide-only">"New fossil"</span>
      </button>
    </div>
  </header>
}
