// The open fossil's entry in the notebook, as this tab keeps it up to date.
//
// Other tabs write to the same notebook, and can make it forget this fossil. So the tab remembers
// the entry that it last saw, and can put that work back.
import ./address
import ./rules/bench { Bench }
import ./rules/fossil { Find }
import ./rules/notebook { Dig }
import ./rules/restoration { Restoration }
import ./saving

// A fossil that's only been looked at has no entry.
var last_seen = saving.notebook.dig_for(address.opening_find())

// The player's own benches that friends' animals have replaced.
pub live replaced_work = @last_seen?.replaced_work() else []

// Makes this the fossil that was open last, and so the last to be forgotten. If it's been forgotten
// already, it's saved again.
pub fn check_in(find: Find) {
  _ = saving.read_news()
  if @last_seen is some(dig) { saving.save_again(dig) }
  saving.make_latest(find)
  refresh(find)
}

// Both fossils check in: the one that's left, since this is the tab's last chance to put its work
// back, and then the next, which is now the latest.
pub fn switch(left: Find, next: Find) {
  check_in(left)
  @last_seen = none
  check_in(next)
}

// Takes up the notebook's entry. If that has displaced this tab's work, it keeps that work.
pub fn refresh(find: Find) {
  latest = saving.notebook.dig_for(find) else return
  if @last_seen is some(own) and latest.has_displaced(own) { saving.keep_replaced(own) }
  @last_seen = saving.notebook.dig_for(find)
}

// `friends_animal` is what the move was made on, if it's the first move on one.
pub fn save_move(find: Find, bench: Bench, friends_animal: Restoration?) {
  dig = @last_seen else Dig { find, bench, adoption_id: friends_animal.map(_ => Clock.now()) }
  saving.note_move(Dig { ..dig, bench }, friends_animal)
  @last_seen = saving.notebook.dig_for(find)
}
