// What's remembered between visits.
import json { Json }
import ./bench { Bench }
import ./fossil { Find }
import ./quarry { Quarry }
import ./verdict { Verdict }

const most_digs = 12

pub data Dig { find: Find, bench: Bench } where bench.pieces.size == find.quarry.slab_count

// The best that a player has done with a fossil that was accepted.
pub data Success { find: Find, accuracy: Int }

// The latest dig is last.
pub data Notebook { digs: List<Dig> = [], successes: List<Success> = [] }
pub Notebook is Json

pub fn Notebook.bench_for(self, find: Find) -> Bench? {
  @digs.last_where(it => it.find == find)?.bench
}

pub fn Notebook.keep(edit self, dig: Dig) {
  @digs.retain(it => it.find != dig.find)
  @digs.push(dig)
  if @digs.size > most_digs { _ = @digs.remove(0) }
}

// Makes a fossil the latest. A bench that's already saved for it stays, since it may be newer.
pub fn Notebook.revisit(edit self, dig: Dig) {
  @keep(Dig { find: dig.find, bench: @bench_for(dig.find) else dig.bench })
}

// Flying the same fossil again can improve its entry, but never adds a second.
pub fn Notebook.note_flight(edit self, find: Find, verdict: Verdict) {
  if not verdict.is_accepted() { return }

  earlier = @successes.first_where(it => it.find == find)?.accuracy else 0
  @successes.retain(it => it.find != find)
  @successes.push(Success { find, accuracy: max(earlier, verdict.accuracy()) })
}

pub data Tally { count: Int, best: Int }

pub fn Notebook.tally(self, quarry: Quarry) -> Tally? {
  scores = @successes.filter(it => it.find.quarry == quarry).map(it => it.accuracy)
  Tally { count: scores.size, best: try scores.max() }
}
