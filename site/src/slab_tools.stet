// The chosen slab under the loupe, or its clue bones if it's bare, with buttons for fine work.
import browser
import icons { Icon }
import ./clue_list { ClueList }
import ./commands
import ./game
import ./moves
import ./paint/loupe
import ./rules/nudge { Nudge }
import ./rules/pose { Pose }
import ./rules/verdict { round_enough }
import ./shown
import ./studio

pub view SlabTools() {
  live is_bare = moves.chosen is some(slab) and game.fossil.slabs[slab].is_bare()

  <section aria-label="Chosen slab" class="slab-tools" class.bare={@is_bare}>
    if not @is_bare { <Loupe/> }
    <div class="controls">
      <div class="title">
        <SlabGauge/>
        <button
          class="ghost icon small"
          aria-label="Next slab"
          data-tip="Next slab"
          data-tip-keys="N"
          on.click={commands.choose_next()}
        >
          <Icon name={icons.chevron_right}/>
        </button>
      </div>
      if @is_bare { <ClueList readings={shown.clue_readings}/> }
      <div class="nudges">
        <NudgeButton step={:widen}><Icon name={icons.move_horizontal}/></NudgeButton>
        <NudgeButton step={:rise}><Icon name={icons.move_diagonal}/></NudgeButton>
        <NudgeButton step={:heighten}><Icon name={icons.move_vertical}/></NudgeButton>
        <NudgeButton step={:fall}><Icon name={icons.move_diagonal_2}/></NudgeButton>
        <NudgeButton step={:turn_left}><Icon name={icons.rotate_ccw}/></NudgeButton>
        <NudgeButton step={:turn_right}><Icon name={icons.rotate_cw}/></NudgeButton>
      </div>
    </div>
  </section>
}

view Loupe() {
  <div class="loupe">
    if moves.chosen is some(slab) {
      <canvas
        id="loupe"
        key={slab}
        role="img"
        aria-label="Its shell"
        on.mount={await keep_painted(element)}
      ></canvas>
    } else {
      <Icon name={icons.shell}/>
    }
  </div>
}

view SlabGauge() {
  <p class="reading" aria-live="polite">
    if moves.chosen is some(slab) {
      <small>"Slab {slab + 1} of {game.fossil.slabs.size} "</small>
      match shown.verdict.shells[slab] {
        none => <strong>"No shell"</strong>
        some(roundness) if game.has_guides => <strong class.success={roundness >= round_enough}>
          "{roundness}% round"
        </strong>
        some(_) => <strong>"By eye"</strong>
      }
    } else {
      <small>"{game.fossil.slabs.size} slabs "</small>
      <strong>"Pick one"</strong>
    }
  </p>
}

view NudgeButton(step: Nudge, children: view()) {
  <button
    aria-label={step.label}
    data-tip={step.label}
    data-tip-keys={step.keys.upper_ascii()}
    disabled={moves.chosen is none}
    on.click={moves.nudge(step)}
  >
    children()
  </button>
}

fn keep_painted(canvas: HTMLCanvasElement) {
  pen = canvas.get_context("2d") else return
  var painted: Pose? = none
  while moves.chosen is some(slab) {
    pose = shown.bench.pose(slab)
    if painted != pose { loupe.paint(pen, game.fossil, studio.artwork(), slab, pose) }
    painted = pose
    _ = await Window.next_frame()
  }
}
