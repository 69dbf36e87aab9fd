// How near the restoration is to being accepted.
import icons { Icon }
import ./game
import ./rules/pairs { Pair }
import ./rules/verdict { Measurement }
import ./shown

// The pair of bones that's picked out on the bench.
var pinned: Pair? = none
var hovered: Pair? = none
pub live marked = [@hovered, @pinned].filter_map(it => it).first_where(is_compared)

// Whether the calipers compare more than the wings.
live has_legs = game.fossil.find.quarry.has_bare_slabs()

// A pair that was pressed in another quarry may have no button here to release it by.
fn is_compared(pair: Pair) -> Bool { pairs.compared_in(game.fossil.find.quarry).has(pair) }

pub view Checklist() {
  live count = game.fossil.slabs.size

  <section aria-label="Progress">
    <ul class="checklist">
      if game.has_guides {
        <Goal
          label="Shells round"
          done={shown.verdict.round_count()}
          total={shown.verdict.shell_count()}
        />
      }
      <Goal label="Joins made" done={@count - shown.verdict.group_count} total={@count - 1}/>
      <Goal
        label={if @has_legs { "Pairs matched" } else { "Wing bones matched" }}
        done={shown.verdict.matched_count()}
        total={shown.verdict.pairs.size}
      />
    </ul>
  </section>
}

view Goal(label: Str, done: Int, total: Int) {
  <li class.success={done == total}>
    <Icon name={if done == total { icons.circle_check } else { icons.circle_dashed }}/>
    <span>"{label} "</span>
    <span class="number">"{done} of {total}"</span>
  </li>
}

pub view Calipers() {
  // A flight or another quarry removes these buttons, and they then never hear the mouse leave.
  <section aria-label="Paired bones" class="calipers" key={@has_legs} on.mount={@hovered = none}>
    half = if @has_legs { "side" } else { "wing" }
    <h2><small>"Left {half}"</small> "Paired bones" <small>"Right {half}"</small></h2>
    for bones in shown.verdict.pairs key bones.pair.name {
      <button
        class="plain pair"
        class.matched={bones.is_matched()}
        aria-pressed={@pinned == bones.pair}
        on.click={@pinned = if @pinned == bones.pair { none } else { bones.pair }}
        on.pointerenter={if not event.touch { @hovered = bones.pair }}
        on.pointerleave={@hovered = none}
      >
        <span class="length">"{bones.left.to_fixed(0)} mm "</span>
        <span class="name">"{bones.pair.title} " <small>"{bones.likeness()}% "</small></span>
        <span class="length">"{bones.right.to_fixed(0)} mm"</span>
        <span class="bars">
          <span style.width="{share(bones, bones.left)}%"></span>
          <span style.width="{share(bones, bones.right)}%"></span>
        </span>
      </button>
    }
  </section>
}

// The two bars grow out from the middle, and the longer bone's fills its half.
fn share(bones: Measurement, length: F64) -> F64 {
  (100.0 * length / max(bones.left, bones.right)).round()
}
