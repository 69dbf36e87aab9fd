// A patient player who has only the keys. The tests and slow/every_find.stet use it to show that
// fossils can be finished, and the page never does.
import ./bench { Bench }
import ./cracks { Seam }
import ./fossil { Fossil }
import ./heading { degree }
import ./joining
import ./nudge { Nudge }

// It gives up on a seam after this many presses.
const patience = 1000

pub data Press { slab: Int, nudge: Nudge }

pub data Walkthrough { presses: List<Press>, bench: Bench }

// Makes each shell as round as the keys can, and then brings every slab to the first.
pub fn Walkthrough.new(fossil: Fossil, take bench: Bench) -> Walkthrough {
  var game = Walkthrough { presses: [], bench }
  for slab in 0..fossil.slabs.size { game.unsquash(fossil, slab) }
  for _ in 1..fossil.slabs.size {
    seam = fossil.seams.first_where(
      it => game.bench.are_joined(0, it.first) != game.bench.are_joined(0, it.second)
    ) else break
    game.close(fossil, seam)
  }

  game
}

fn Walkthrough.press(edit self, fossil: Fossil, slab: Int, nudge: Nudge) {
  nudge.apply(fossil, edit @bench, slab)
  _ = joining.join(fossil, edit @bench, slab)
  @presses.push(Press { slab, nudge })
}

fn Walkthrough.unsquash(edit self, fossil: Fossil, slab: Int) {
  while rounder(fossil, @bench, slab) is some(nudge) { @press(fossil, slab, nudge) }
}

fn rounder(fossil: Fossil, bench: Bench, slab: Int) -> Nudge? {
  [Nudge.widen, Nudge.rise, Nudge.heighten, Nudge.fall].first_where(nudge => {
    var tried = copy bench
    nudge.apply(fossil, edit tried, slab)
    tried.pose(slab).strain.roundness() > bench.pose(slab).strain.roundness()
  })
}

fn Walkthrough.close(edit self, fossil: Fossil, seam: Seam) {
  (moving, staying) = if @bench.are_joined(0, seam.first) {
    (seam.second, seam.first)
  } else {
    (seam.first, seam.second)
  }

  for _ in 0..patience {
    if @bench.are_joined(moving, staying) { return }
    @press(fossil, moving, nearer(fossil, @bench, seam, moving, staying))
  }
}

fn nearer(fossil: Fossil, bench: Bench, seam: Seam, moving: Int, staying: Int) -> Nudge {
  twist = heading.turned(bench.pose(staying).heading, -bench.pose(moving).heading)
  if heading.between(twist, 0) > 20 * degree {
    return if twist < 180 * degree { :turn_right } else { :turn_left }
  }

  gap = bench.place(fossil, staying, seam.middle) - bench.place(fossil, moving, seam.middle)
  if gap.x.abs() > gap.y.abs() {
    return if gap.x > 0.0 { :right } else { :left }
  }

  if gap.y > 0.0 { :down } else { :up }
}
