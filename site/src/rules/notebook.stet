// What's remembered between visits.
import json { Json }
import ./bench { Bench }
import ./fossil { Find }

const most_digs = 12

pub data Dig { find: Find, bench: Bench } where bench.pieces.size == find.quarry.slab_count

// The latest dig is last.
pub data Notebook { digs: List<Dig> = [] }
pub Notebook is Json

pub fn Notebook.bench_for(self, find: Find) -> Bench? {
  @digs.last_where(it => it.find == find)?.bench
}

pub fn Notebook.keep(edit self, dig: Dig) {
  @digs.retain(it => it.find != dig.find)
  @digs.push(dig)
  if @digs.size > most_digs { _ = @digs.remove(0) }
}
