// The button that wakes the animal, under a sketch of it as it stands.
import browser
import icons { Icon }
import ./game
import ./moves
import ./paint/flyer
import ./paint/ink
import ./rules/creature { Creature }
import ./rules/flight { Attitude }
import ./rules/plane { Bounds, point }
import ./shown

const sketch_size = point(304.0, 130.0)

pub view Sketch() {
  <section aria-label="Sketch" class="sketch">
    <canvas
      id="sketch"
      role="img"
      aria-label="The animal as it stands"
      on.mount={await keep_painted(element)}
    ></canvas>
    <small aria-hidden="true">"As it stands"</small>
  </section>
}

pub view Launch() {
  <div class="launch ready">
    <button id="fly" class="primary" on.click={moves.take_off()}>
      <Icon name={icons.feather}/>
      "Let it fly"
    </button>
  </div>
}

// What the panel has in its stead while the skeleton is in pieces.
pub view JoinFirst() {
  <div class="launch">
    <button disabled>
      <Icon name={icons.feather}/>
      "Join every slab to fly"
    </button>
  </div>
}

fn keep_painted(canvas: HTMLCanvasElement) {
  pen = canvas.get_context("2d") else return
  var painted: Creature? = none
  loop {
    if painted != shown.creature {
      ink.begin(pen, sketch_size)
      flyer.paint(pen, shown.creature, framed(shown.creature))
      painted = shown.creature
    }

    _ = await Window.next_frame()
  }
}

fn framed(animal: Creature) -> Attitude {
  crest_top = creature.end_of(animal.neck) + animal.skull.apply(point(0.2, 0.5))
  limbs = animal.left.wing + animal.right.wing + animal.left.leg + animal.right.leg + animal.tail
  bounds = Bounds.round(limbs + [crest_top])
  room = sketch_size / (bounds.size() + 90.0)
  scale = min(room.x, room.y)
  Attitude { at: sketch_size / 2.0 - bounds.center() * scale, scale, yaw: 0.0 }
}
