// The notebook and the visits, as the browser keeps them for every tab.
import storage
import ./rules/fossil { Find }
import ./rules/notebook { Dig, Notebook, Visits, read_whole, salvage }
import ./rules/restoration { Restoration }
import ./rules/verdict { Verdict }
import ./warning

const notebook_key = "notebook"

live saved =
  storage.slot(notebook_key, Notebook {}, from_text: read_whole, on.outside_change: hear_change())

live visits = storage.slot("visits", Visits {})

// Until it's next saved, a damaged notebook is whatever can still be read of it.
var remains = read_remains()
pub live notebook = @saved.found else @remains

// Whether another tab has changed the notebook since `read_news` last said so.
pub var has_news = false

var has_warned = false

fn read_remains() -> Notebook {
  if not @saved.is_unreadable { return Notebook {} }
  salvage(Storage.get(:local, notebook_key) else "")
}

fn hear_change() {
  @remains = read_remains()
  @has_news = true
}

fn read_again() {
  @saved.read_again()
  @remains = read_remains()
}

// A tab hears of another's save a moment late, or not at all while it's asleep, so this looks.
pub fn read_news() -> Bool {
  read_again()
  replace(edit @has_news, false)
}

// The slot copies damaged text to "notebook.unread" as it saves over it.
fn write(make_change: pure fn(edit Notebook)) {
  read_again()
  if not @saved.is_unreadable { return @saved.change(make_change) }

  var mended = copy @notebook
  make_change(edit mended)
  if mended != @remains { @saved.set(mended) }
}

task warn_of_damage {
  run while @saved.is_unreadable

  if @has_warned { return }
  @has_warned = true
  await warning.show("Some of your saved work couldn't be read.")
}

// A save of which nothing can be read counts as a first visit.
pub fn latest_find() -> Find? {
  if @saved.is_unreadable and @notebook == Notebook {} { return none }

  // Older saves have no visits, and their latest fossil is the notebook's last.
  @visits.value.finds.last() else @notebook.digs.last()?.find
}

pub fn make_latest(find: Find) {
  kept = @notebook
  @visits.change(it => it.note(find, kept))
}

// This isn't a move, so it never saves over text that's damaged, or that another version of the
// page wrote.
pub fn save_again(dig: Dig) {
  if not @saved.is_unreadable { write(it => it.save_again(dig)) }
}

pub fn note_move(dig: Dig, friends_animal: Restoration?) {
  order = @visits.value
  write(it => if friends_animal is some(animal) {
    it.adopt(dig, animal, order)
  } else {
    it.keep(dig, order)
  })
}

pub fn keep_replaced(own: Dig) { write(it => it.keep_replaced(own)) }

pub fn note_flight(find: Find, verdict: Verdict) { write(it => it.note_flight(find, verdict)) }
