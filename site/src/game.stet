// The fossil that's being restored, how it lies on the bench, and the steps that can be undone.
import extra/undo { History }
import ./address
import ./entry
import ./friend
import ./rules/bench { Bench }
import ./rules/fossil { Find, Fossil }
import ./rules/restoration { Restoration }
import ./rules/unpacking
import ./rules/verdict { judge }
import ./saving

pub var fossil = Fossil(address.opening_find())
pub live has_guides = @fossil.find.quarry.has_guides

// A drag doesn't change this until it's let go. Meanwhile `shown.bench` has where it would lead.
pub var resting = opening_bench(@fossil)

pub var is_flying = friend.animal is not none

var history = History<Bench>.new()
pub live can_undo = @history.can_undo()
pub live can_redo = @history.can_redo()

fn opening_bench(opened: Fossil) -> Bench {
  if friend.animal is some(it) { return it.bench(opened) }
  saving.notebook.bench_for(opened.find) else as_it_arrives(opened)
}

// It's laid out for roughly the shape of the canvas, which can't be measured before it's drawn.
pub fn as_it_arrives(opened: Fossil) -> Bench {
  (width, height) = Window.size()
  unpacking.unpack(
    opened,
    if width > height { unpacking.wide_aspect } else { unpacking.tall_aspect },
  )
}

pub fn open(find: Find) {
  entry.switch(@fossil.find, find)
  friend.take_from_address()
  @fossil = Fossil(find)
  @resting = opening_bench(@fossil)
  @is_flying = friend.animal is not none
  @history.clear()
}

// Every move that the player makes ends here.
pub fn make_move(take moved: Bench, is_same_step: Bool = false) {
  if moved.looks_like(@resting) { return }

  // After the first move on a friend's animal, a second Undo gives the player's own work.
  friends_animal = copy friend.animal
  if friends_animal is not none and friend.adopt(@fossil.find) is some(own) { @history.record(own) }

  if not is_same_step { @history.record(@resting) }
  @resting = moved
  save(friends_animal: friends_animal)
}

pub fn undo() {
  if @history.undo(edit @resting) { save() }
}

pub fn redo() {
  if @history.redo(edit @resting) { save() }
}

// A move saves two things: that this fossil is the latest, and its bench. The bench is copied
// first, since a save that another tab has only just made takes its place on the screen.
fn save(friends_animal: Restoration? = none) {
  moved = copy @resting
  saving.make_latest(@fossil.find)
  _ = catch_up()
  entry.save_move(@fossil.find, moved, friends_animal)
}

pub fn take_off() {
  verdict = judge(@fossil, @resting.shape())
  if not verdict.is_whole() { return }

  @is_flying = true
  _ = catch_up()
  saving.note_flight(@fossil.find, verdict)
}

pub fn land() {
  @is_flying = false
  Window.focus("fly")
}

// Takes up whatever other tabs have saved since this one last looked. Returns whether that replaced
// the bench.
pub fn catch_up() -> Bool {
  if not saving.read_news() { return false }

  entry.refresh(@fossil.find)
  switch_to_saved_bench()
}

// If another tab has worked on this fossil, its bench replaces this one and Undo is cleared, so
// that this tab can't save over that work. But a friend's animal stays as it was sent. Returns
// whether the bench was replaced.
pub fn switch_to_saved_bench() -> Bool {
  saved = saving.notebook.bench_for(@fossil.find) else return false
  if saved == @resting or friend.animal is not none { return false }

  @is_flying = false
  @resting = saved
  @history.clear()
  true
}
