// What's remembered between visits.
import json { Json }
import ./bench { Bench }
import ./fossil { Find, Fossil }
import ./quarry { Quarry }
import ./restoration { Restoration }
import ./unpacking
import ./verdict { Verdict }

const most_digs = 12

// Tells one entry for a fossil from a later one. The time of the move that began it will do for
// that, since it's only ever compared for being the same.
pub type AdoptionId = Moment

// `replaced` is none until there's something in it, so that other entries are saved without it.
// Only an entry that was begun by a move on a friend's animal has an `adoption_id`.
pub data Dig {
  find: Find,
  bench: Bench,
  was_moved: Bool = false,
  replaced: List<Bench>? = none,
  adoption_id: AdoptionId? = none,
}
  where bench.pieces.size == find.quarry.slab_count
    and (replaced else []).all(it => it.pieces.size == find.quarry.slab_count)

pub Dig is Json { adoption_id as "borrowed_at" }

// Older saves have no `was_moved`, and also hold fossils that were only looked at.
pub fn Dig.is_worked_on(self) -> Bool {
  @was_moved or not unpacking.is_untouched(Fossil(@find), @bench)
}

// The player's own benches that friends' animals have replaced, with the earliest first.
pub fn Dig.replaced_work(self) -> List<Bench> { @replaced else [] }

// Whether this is work that a move on a friend's animal would replace.
pub fn Dig.is_at_stake(self, friends_animal: Restoration) -> Bool {
  is_whole = @bench.pieces.all(it => it.group == @bench.pieces[0].group)
  @is_worked_on() and not (is_whole and Restoration.on(@bench) == friends_animal)
}

// Whether this is a friend's animal that was saved where `earlier` had been, after the notebook had
// forgotten that work. The tab that saved it knew of no work to keep, so the one that did has to.
pub fn Dig.has_displaced(self, earlier: Dig) -> Bool {
  @adoption_id is not none and @adoption_id != earlier.adoption_id and earlier.is_worked_on()
}

// The best that a player has done with a fossil that was accepted.
pub data Success { find: Find, accuracy: Int }
pub Success is Json

// The dig that was moved last is last.
pub data Notebook { digs: List<Dig> = [], successes: List<Success> = [] }
pub Notebook is Json

// The notebook in saved text, unless any of its entries can't be read.
pub fn read_whole(text: Str) -> Notebook? {
  whole = try json.try_decode<Notebook>(text)

  // A list whose name is damaged is skipped without an error, so its entries are counted.
  entry_count = text.split_text(`"find"`).size - 1
  if whole.digs.size + whole.successes.size == entry_count { whole } else { none }
}

// Every entry that can still be read. Damaged text may not be JSON at all, so this tries whatever
// lies between each pair of braces.
pub fn salvage(text: Str) -> Notebook {
  var found = Notebook {}, starts = List<Int>()
  for at, byte in text.bytes {
    if byte == '{' { starts.push(at) }
    if byte == '}' and starts.pop() is some(start) {
      entry = text[start..at + 1]
      if json.try_decode<Dig>(entry) is some(dig) { found.digs.push(dig) }
      if json.try_decode<Success>(entry) is some(success) { found.successes.push(success) }
    }
  }

  found
}

// The order in which fossils were open, with the latest last. It's saved apart from the notebook,
// so that a tab that's only looking can't save over another's move.
pub data Visits { finds: List<Find> = [] }
pub Visits is Json

// Of the earlier visits, only those to the notebook's fossils still matter.
pub fn Visits.note(edit self, find: Find, notebook: Notebook) {
  @finds.retain(it => it != find and notebook.dig_for(it) is not none)
  @finds.push(find)
}

pub fn Notebook.dig_for(self, find: Find) -> Dig? { @digs.last_where(it => it.find == find) }

pub fn Notebook.bench_for(self, find: Find) -> Bench? { @dig_for(find)?.bench }

// Whether this bench can be brought back.
spec fn Notebook.offers(self, find: Find, work: Bench) -> Bool {
  @dig_for(find) is some(dig)
    and any it in dig.replaced_work() { identical(it, work) or it == work }
}

// Saves a move. Nothing else forgets a fossil.
pub fn Notebook.keep(edit self, dig: Dig, visits: Visits) {
  claim identical(@bench_for(dig.find), some(dig.bench))
  claim identical(@successes, old @successes)
  claim if old @dig_for(dig.find) is some(before) {
    @dig_for(dig.find) is some(after) and identical(after.replaced, before.replaced)
  }

  // Other work is lost only to a first move, and only if that leaves twelve fossils.
  spec was_worked_on = any it in old @digs { it.find == dig.find and it.is_worked_on() }
  claim if was_worked_on or @digs.size < 12 {
    every before in old @digs {
      before.find == dig.find
        or not before.is_worked_on()
        or any it in @digs { identical(it, before) }
    }
  }

  earlier = @dig_for(dig.find) else dig
  is_first_move = not @digs.any(it => it.find == dig.find and it.is_worked_on())
  @digs.retain(it => it.find != dig.find)
  if is_first_move and @digs.size >= most_digs {
    @digs.retain(it => it.is_worked_on())
    @digs.sort_by(it => visits.finds.find(it.find) else -1)
    while @digs.size >= most_digs { _ = @digs.remove(0) }
  }

  @digs.push(Dig { ..earlier, bench: dig.bench, was_moved: true })
}

// Saves the first move on a friend's animal.
pub fn Notebook.adopt(edit self, dig: Dig, friends_animal: Restoration, visits: Visits) {
  claim identical(@bench_for(dig.find), some(dig.bench))

  // The player's own work can be brought back, unless it's that very animal. So can earlier work.
  claim if old @dig_for(dig.find) is some(own) and own.is_worked_on() {
    @offers(dig.find, own.bench)
      or (own.bench.is_in_one_piece() and Restoration.on(own.bench) == friends_animal)
  }

  claim if old @dig_for(dig.find) is some(own) {
    every it in own.replaced_work() { @offers(dig.find, it) }
  }

  before = @dig_for(dig.find)
  @keep(dig, visits)
  if before is some(own) and own.is_at_stake(friends_animal) { @keep_replaced(own) }
}

// Keeps an entry's benches with the one that has replaced it.
pub fn Notebook.keep_replaced(edit self, own: Dig) {
  at = @digs.find_last_where(it => it.find == own.find) else return
  kept = @digs[at].replaced_work()
  added = (own.replaced_work() + [own.bench]).filter(it => not kept.has(it))

  // allow(slow-guard): this runs only when a friend's animal replaces work.
  @digs[at].replaced = kept + added
}

// Saves a fossil that was forgotten while a tab still had it open. That isn't a move, so it
// pushes out no other. A bench that's already saved for it stays, since it may be newer.
pub fn Notebook.save_again(edit self, dig: Dig) {
  claim identical(@digs[..old @digs.size], old @digs[..]) and identical(@successes, old @successes)

  if @dig_for(dig.find) is none { @digs.push(dig) }
}

// Flying the same fossil again can improve its entry, but never adds a second.
pub fn Notebook.note_flight(edit self, find: Find, verdict: Verdict) {
  if not verdict.is_accepted() { return }

  earlier = @successes.first_where(it => it.find == find)?.accuracy else 0
  if verdict.accuracy() <= earlier { return }

  @successes.retain(it => it.find != find)
  @successes.push(Success { find, accuracy: verdict.accuracy() })
}

pub data Tally { count: Int, best: Int }

pub fn Notebook.tally(self, quarry: Quarry) -> Tally? {
  scores = @successes.filter(it => it.find.quarry == quarry).map(it => it.accuracy)
  Tally { count: scores.size, best: try scores.max() }
}
