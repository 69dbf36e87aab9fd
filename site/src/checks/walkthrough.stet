// A patient player who has only the keys. The tests and slow/every_find.stet use it to show that
// fossils can be finished, and the page never does.
import math
import ../rules/advice { Advice, advise }
import ../rules/bench { Bench }
import ../rules/cracks { Seam }
import ../rules/fossil { Fossil }
import ../rules/heading { degree }
import ../rules/joining
import ../rules/nudge { Nudge }
import ../rules/plane
import ../rules/verdict { Verdict, judge }

// It gives up on a seam or a bare slab after this many presses.
const patience = 1000

// Two neighboring keys together pull in the direction between theirs.
const trials: List<List<Nudge>> = [
  [:widen], [:rise], [:heighten], [:fall],
  [:widen, :rise], [:rise, :heighten], [:heighten, :fall], [:fall, :widen],
]

pub data Press { slab: Int, nudge: Nudge }

pub data Walkthrough { presses: List<Press>, bench: Bench }

// Makes each slab as true as the keys can, and then brings every slab to the first. It knows a bare
// slab's stretch, which no player does.
pub fn Walkthrough.new(fossil: Fossil, take bench: Bench) -> Walkthrough {
  var game = Walkthrough { presses: [], bench }
  for slab in 0..fossil.slabs.size { game.unsquash(fossil, slab) }
  game.assemble(fossil)
  game
}

// This one has only what the page shows. It makes the shells round, pulls each bare slab as the
// advice says, joins the slabs, and fine-tunes those that the advice names.
pub fn Walkthrough.by_the_clues(fossil: Fossil, take bench: Bench) -> Walkthrough {
  var game = Walkthrough { presses: [], bench }
  for slab, it in fossil.slabs {
    if not it.is_bare() { game.unsquash(fossil, slab) }
  }

  for slab, it in fossil.slabs {
    if it.is_bare() { game.match_bones(fossil, slab) }
  }

  game.assemble(fossil)
  while game.advice(fossil, none) is :fine_tune(pair) {
    if not fossil.slabs_of(pair).any(slab => game.fine_tune(fossil, slab)) { break }
  }

  game
}

fn Walkthrough.advice(self, fossil: Fossil, chosen: Int?) -> Advice {
  advise(fossil, judge(fossil, @bench.shape()), chosen, none)
}

// Keys pull in only four directions, so the slab is turned until one of them is the right one.
fn Walkthrough.match_bones(edit self, fossil: Fossil, slab: Int) {
  for _ in 0..patience {
    (pair, degrees_off) = match @advice(fossil, slab) {
      :pull_along(pair) => (pair, 0)
      :pull_across(pair) => (pair, 90)
      else => return
    }

    clue = fossil.slabs[slab].clue_bones().first_where(it => it.pair == pair) else return
    line = @bench.pose(slab).matrix().apply(fossil.bone(clue).bone.line())
    wanted = heading.from_radians(plane.angle_of(line)) / degree + degrees_off + 6
    keys = [Nudge.widen, Nudge.fall, Nudge.heighten, Nudge.rise]
    @press(fossil, slab, if wanted % 45 < 12 { keys[wanted / 45 % 4] } else { :turn_left })
  }
}

// Tries a few presses, and keeps them if the pairs are then more alike and the shells still round.
fn Walkthrough.fine_tune(edit self, fossil: Fossil, slab: Int) -> Bool {
  before = mismatch(judge(fossil, @bench.shape()))
  nudges = trials.first_where(nudges => {
    var tried = copy @bench
    for it in nudges { it.apply(fossil, edit tried, slab) }
    verdict = judge(fossil, tried.shape())
    verdict.oval_slabs().is_empty() and mismatch(verdict) < 0.999 * before
  }) else return false

  for it in nudges { @press(fossil, slab, it) }
  true
}

// The least alike pairs count for the most.
fn mismatch(verdict: Verdict) -> F64 {
  math.sum(verdict.pairs.map(it => (it.left / it.right).ln().powi(4)))
}

fn Walkthrough.assemble(edit self, fossil: Fossil) {
  for _ in 1..fossil.slabs.size {
    seam = fossil.seams.first_where(
      it => @bench.are_joined(0, it.first) != @bench.are_joined(0, it.second)
    ) else break
    @close(fossil, seam)
  }
}

fn Walkthrough.press(edit self, fossil: Fossil, slab: Int, nudge: Nudge) {
  nudge.apply(fossil, edit @bench, slab)
  _ = joining.join(fossil, edit @bench, slab)
  @presses.push(Press { slab, nudge })
}

fn Walkthrough.unsquash(edit self, fossil: Fossil, slab: Int) {
  while rounder(fossil, @bench, slab) is some(nudge) { @press(fossil, slab, nudge) }
}

fn rounder(fossil: Fossil, bench: Bench, slab: Int) -> Nudge? {
  [Nudge.widen, Nudge.rise, Nudge.heighten, Nudge.fall].first_where(nudge => {
    var tried = copy bench
    nudge.apply(fossil, edit tried, slab)
    tried.pose(slab).strain.roundness() > bench.pose(slab).strain.roundness()
  })
}

fn Walkthrough.close(edit self, fossil: Fossil, seam: Seam) {
  (moving, staying) = if @bench.are_joined(0, seam.first) {
    (seam.second, seam.first)
  } else {
    (seam.first, seam.second)
  }

  for _ in 0..patience {
    if @bench.are_joined(moving, staying) { return }
    @press(fossil, moving, nearer(fossil, @bench, seam, moving, staying))
  }
}

fn nearer(fossil: Fossil, bench: Bench, seam: Seam, moving: Int, staying: Int) -> Nudge {
  twist = heading.turned(bench.pose(staying).heading, -bench.pose(moving).heading)
  if heading.between(twist, 0) > 20 * degree {
    return if twist < 180 * degree { :turn_right } else { :turn_left }
  }

  gap = bench.place(fossil, staying, seam.middle) - bench.place(fossil, moving, seam.middle)
  if gap.x.abs() > gap.y.abs() {
    return if gap.x > 0.0 { :right } else { :left }
  }

  if gap.y > 0.0 { :down } else { :up }
}
