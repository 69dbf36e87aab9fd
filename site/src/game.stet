// The fossil that's being restored, and how it lies on the bench.
//
// The address names the fossil, so a link shares it and Back returns to the one before.
import router
import storage
import ./rules/bench { Bench }
import ./rules/fossil { Find, Fossil, Number }
import ./rules/notebook { Dig, Notebook }
import ./rules/quarry { Quarry }
import ./rules/unpacking

const first_find = Find { quarry: :lagoon, number: 1 }

live notebook = storage.slot("notebook", Notebook {})
live linked_find = find_in_address()

pub var fossil = Fossil(@linked_find else latest_find())
pub var bench = bench_for(@fossil)

fn find_in_address() -> Find? {
  quarry = try Quarry.from_name(try router.query("quarry"))
  number = try Number.of(try (try router.query("find")).to_int())
  Find { quarry, number }
}

fn address_of(find: Find) -> Href { "?quarry={find.quarry.name}&find={find.number}" }

fn latest_find() -> Find { @notebook.value.digs.last()?.find else first_find }

fn bench_for(opened: Fossil) -> Bench {
  @notebook.value.bench_for(opened.find) else unpacking.unpack(opened, bench_aspect())
}

// Roughly the shape of the canvas, which can't be measured before it's drawn.
fn bench_aspect() -> F64 {
  (width, height) = Window.size()
  if width > height { 1.3 } else { 0.85 }
}

task follow_address {
  restart on @linked_find

  find = @linked_find else return router.replace(address_of(@fossil.find))
  if find != @fossil.find { open(find) }
}

fn open(find: Find) {
  @fossil = Fossil(find)
  @bench = bench_for(@fossil)
  save()
}

pub fn dig_in(quarry: Quarry) {
  router.push(address_of(Find { quarry, number: 1 + Random.below(99_999) }))
}

fn save() {
  dig = Dig { find: @fossil.find, bench: @bench }
  @notebook.change(it => it.keep(dig))
}
