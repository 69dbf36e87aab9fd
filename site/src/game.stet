// The fossil that's being restored, and how it lies on the bench.
//
// The address names the fossil, so a link shares it and Back returns to the one before. An
// animal's link also has a restoration, which lies on the bench unsaved until the first move.
import router
import extra/undo { History }
import ./rules/bench { Bench }
import ./rules/creature { Creature }
import ./rules/cues
import ./rules/drag { Drag }
import ./rules/fossil { Find, Fossil, Number }
import ./rules/joining { Meeting }
import ./rules/notebook { Dig, Tally }
import ./rules/nudge { Nudge }
import ./rules/plane { Point }
import ./rules/quarry { Quarry }
import ./rules/readings { ClueReading }
import ./rules/restoration { Restoration }
import ./rules/unpacking
import ./rules/verdict { judge }
import ./saving
import ./sound
import ./warning

const first_find = Find { quarry: :lagoon, number: 1 }

table LinkFault | warning: Str {
  no_fossil     | "That link was broken, so this may not be the fossil that it meant."
  no_animal     | "That link was broken, so here's its fossil without the animal."
}

live linked_find = find_in_address()
live linked_animal = animal_in_address()

// This lasts while the fossil that opened in the link's place is open.
var link_fault = fault_in_address()

// The restoration that came by link, for as long as it hasn't been moved.
var borrowed = @linked_animal

pub var fossil = Fossil(@linked_find else (saving.latest_find() else first_find))
pub var chosen: Int? = none
pub var drag: Drag? = none
pub var is_flying = @borrowed is not none

// What this tab last saw in the notebook for its fossil. One that's only been looked at has none.
var entry = saving.notebook.dig_for(@fossil.find)

// A drag doesn't change this until it's let go. Meanwhile `bench` shows where it would lead.
pub var resting = bench_for(@fossil)
pub live bench = with_drag()
pub live meeting = chosen_meeting()
pub live verdict = judge(@fossil, @bench.shape())
pub live clue_readings = chosen_readings()
pub live creature = Creature(@fossil, @bench.shape().strains)
pub live has_guides = @fossil.find.quarry.has_guides

tested claim not @is_flying or @verdict.is_whole()

var history = History<Bench>.new()
pub live can_undo = @history.can_undo()
pub live can_redo = @history.can_redo()

// The player's own work on this fossil, if a move on the borrowed bench would replace it.
live at_stake = work_at_stake()

// The player's own benches that friends' animals have replaced.
pub live replaced_work = @entry?.replaced_work() else []

// The bench as the chosen slab's latest nudge left it.
var last_nudged: Bench? = none

fn with_drag() -> Bench {
  var dragged = copy @resting
  if @drag is some(drag) { drag.apply(@fossil, edit dragged) }
  dragged
}

// Slabs that fit are only shown as meeting while there's a drag to let go of.
fn chosen_meeting() -> Meeting? {
  found = try joining.meeting(@fossil, @bench, try @chosen)
  if found.is_lined_up() and @drag is none { none } else { found }
}

fn chosen_readings() -> List<ClueReading> {
  slab = @chosen else return []
  readings.clue_readings(@fossil, @verdict, slab)
}

fn work_at_stake() -> Bench? {
  sent = try @borrowed
  own = try saving.notebook.dig_for(@fossil.find)
  if own.is_at_stake(sent) { own.bench } else { none }
}

fn find_in_address() -> Find? {
  quarry = try Quarry.from_name(try router.query("quarry"))
  number = try Number.of(try (try router.query("find")).to_int())
  Find { quarry, number }
}

fn animal_in_address() -> Restoration? {
  Restoration.from_code(try router.query("animal"), try @linked_find)
}

fn fault_in_address() -> LinkFault? {
  if @linked_find is none {
    return if ["quarry", "find"].any(it => router.query(it) is not none) {
      :no_fossil
    } else {
      none
    }
  }

  // A link can be cut short even in the middle of the word.
  is_meant = router.query("animal") is not none
    or ["&a", "&an", "&ani", "&anim", "&anima"].any(it => router.url.ends_with(it))
  if is_meant and @linked_animal is none { :no_animal } else { none }
}

fn address_of(find: Find) -> Href { "?quarry={find.quarry.name}&find={find.number}" }

// These follow the page's own address.
pub fn puzzle_query() -> Text { "{address_of(@fossil.find)}" }

pub fn animal_query() -> Text {
  "{puzzle_query()}&animal={Restoration.on(@resting).code(@fossil.find)}"
}

fn bench_for(opened: Fossil) -> Bench {
  if @borrowed is some(it) { return it.bench(opened) }
  saving.notebook.bench_for(opened.find) else as_it_arrives(opened)
}

fn as_it_arrives(opened: Fossil) -> Bench { unpacking.unpack(opened, bench_aspect()) }

// Roughly the shape of the canvas, which can't be measured before it's drawn.
fn bench_aspect() -> F64 {
  (width, height) = Window.size()
  if width > height { unpacking.wide_aspect } else { unpacking.tall_aspect }
}

task follow_address {
  restart on @linked_find, @linked_animal

  if @linked_find is some(find) and (find != @fossil.find or @linked_animal != @borrowed) {
    open(find)
  }

  if @linked_find is none or fault_in_address() is not none { make_address_plain() }
}

fn make_address_plain() { router.replace(address_of(@fossil.find)) }

task warn_of_broken_link {
  run while @link_fault is not none

  if @link_fault is some(fault) { await warning.show(fault.warning) }
}

task warn_of_work_at_stake {
  run while @at_stake is not none and not @is_flying

  await warning.show(
    "A move here replaces your own work on this fossil. “Bring back my work” will restore it."
  )
}

fn open(find: Find) {
  note_visit()
  @link_fault = none
  choose(none)
  @borrowed = @linked_animal
  @is_flying = @borrowed is not none
  @fossil = Fossil(find)
  @entry = none
  @resting = bench_for(@fossil)
  @history.clear()
  note_visit()
}

// A tab is hidden when it's closed or reloaded too.
task note_comings_and_goings {
  loop {
    note_visit()
    await Window.wait_for(["visibilitychange"])
  }
}

// The notebook forgets the fossil that was open longest ago, so this one is made the latest as the
// player comes and goes, even if they've moved nothing.
fn note_visit() {
  saving.note_visit(@fossil.find, @entry)
  catch_up()
}

// If another tab works on the same fossil, this one follows, so that it can't save over that work.
// But a borrowed animal stays as it was sent.
pub fn catch_up() {
  rescue_forgotten_work()
  theirs = saving.notebook.dig_for(@fossil.find) else return
  @entry = theirs
  if theirs.bench == @resting or @borrowed is not none { return }

  cancel_drag()
  @is_flying = false
  @resting = theirs.bench
  @history.clear()
}

// If the notebook forgot this tab's work, a friend's animal may have taken its place with no
// warning.
fn rescue_forgotten_work() {
  own = copy @entry else return
  borrowed_at = saving.notebook.dig_for(own.find)?.borrowed_at else return
  if own.borrowed_at == borrowed_at or not own.is_worked_on() { return }

  @entry = none
  saving.keep_replaced(own)
}

pub fn dig_in(quarry: Quarry) {
  router.push(address_of(Find { quarry, number: 1 + Random.below(99_999) }))
}

pub fn tally(quarry: Quarry) -> Tally? { saving.notebook.tally(quarry) }

fn save(sent: Restoration? = none) {
  borrowed_at = sent.map(_ => Clock.now())
  dig = @entry else Dig { find: @fossil.find, bench: @resting, borrowed_at }
  saving.note_move(Dig { ..dig, bench: @resting }, sent)
  @entry = saving.notebook.dig_for(@fossil.find)
}

pub fn choose(slab: Int?) {
  @drag = none
  @last_nudged = none
  @chosen = slab
}

pub fn choose_next() { choose(((@chosen else -1) + 1) % @fossil.slabs.size) }

pub fn begin_drag(drag: Drag) {
  choose(drag.slab)
  @drag = drag
}

pub fn drag_to(pixel: Point) {
  if edit @drag is some(drag) { drag.to = pixel }
}

pub fn cancel_drag() { @drag = none }

pub fn finish_drag() {
  ended = copy @drag else return
  moved = copy @bench
  @drag = none
  put_down(ended.slab, moved)
}

// A key that's held down makes one step to undo, as long as nothing comes between its repeats.
pub fn nudge(step: Nudge, is_repeat: Bool = false) {
  slab = @chosen else return
  if @drag is not none { return }

  var moved = copy @resting
  step.apply(@fossil, edit moved, slab)
  put_down(slab, moved, is_same_step: is_repeat and @last_nudged == @resting)
  @last_nudged = @resting
}

// A slab joins whichever neighbors it's put down against.
fn put_down(slab: Int, take moved: Bench, is_same_step: Bool = false) {
  _ = joining.join(@fossil, edit moved, slab)
  (before, after) = (judge(@fossil, @resting.shape()), judge(@fossil, moved.shape()))
  if cues.cue(before, after, @has_guides) is some(cue) { sound.play(cue) }
  make_move(moved, is_same_step: is_same_step)
}

// Every move that the player makes ends here.
fn make_move(take moved: Bench, is_same_step: Bool = false) {
  if moved.looks_like(@resting) { return }

  sent = copy @borrowed
  if sent is not none { adopt() }
  if not is_same_step { @history.record(@resting) }
  @resting = moved
  save(sent: sent)
}

// The bench is now the player's own, so a reload mustn't bring back the sender's.
fn adopt() {
  // The work at stake may have been saved or forgotten since this tab last looked.
  note_visit()
  if @at_stake is some(own) { @history.record(own) }
  @borrowed = none
  make_address_plain()
}

pub fn tidy(aspect: F64) {
  cancel_drag()
  var tidied = copy @resting
  unpacking.tidy(@fossil, edit tidied, aspect)
  make_move(tidied)
}

pub fn start_over() {
  cancel_drag()
  @last_nudged = none
  make_move(as_it_arrives(@fossil))
}

pub fn bring_back(work: Bench) {
  cancel_drag()
  @last_nudged = none
  make_move(work)
}

pub fn undo() {
  cancel_drag()
  if @history.undo(edit @resting) { save() }
}

pub fn redo() {
  cancel_drag()
  if @history.redo(edit @resting) { save() }
}

pub fn take_off() {
  choose(none)
  if not @verdict.is_whole() { return }

  @is_flying = true
  saving.note_flight(@fossil.find, @verdict)
}

pub fn land() {
  @is_flying = false
  Window.focus("fly")
}
