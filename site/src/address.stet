// What the address says. It names the fossil, so a link shares it and Back returns to the one
// before. An animal's link also has a friend's animal.
import router
import ./rules/fossil { Find, Number }
import ./rules/quarry { Quarry }
import ./rules/restoration { Restoration }
import ./saving

const first_find = Find { quarry: :lagoon, number: 1 }

pub table Fault | warning: Str {
  no_fossil     | "That link was broken, so this may not be the fossil that it meant."
  no_animal     | "That link was broken, so here's its fossil without the animal."
}

pub live find = read_find()
pub live friends_animal = read_friends_animal()
pub live fault = read_fault()

// The fossil that the page opens as it loads.
pub fn opening_find() -> Find { @find else (saving.latest_find() else first_find) }

fn read_find() -> Find? {
  quarry = try Quarry.from_name(try router.query("quarry"))
  number = try Number.of(try (try router.query("find")).to_int())
  Find { quarry, number }
}

fn read_friends_animal() -> Restoration? {
  Restoration.from_code(try router.query("animal"), try @find)
}

fn read_fault() -> Fault? {
  if @find is none {
    is_find_meant = ["quarry", "find"].any(it => router.query(it) is not none)
    return if is_find_meant { :no_fossil } else { none }
  }

  // A link can be cut short even in the middle of the word.
  is_animal_meant = router.query("animal") is not none
    or ["&a", "&an", "&ani", "&anim", "&anima"].any(it => router.url.ends_with(it))
  if is_animal_meant and @friends_animal is none { :no_animal } else { none }
}

fn href_of(find: Find) -> Href { "?quarry={find.quarry.name}&find={find.number}" }

// These two follow the page's own address, in a link that's copied.
pub fn puzzle_query(find: Find) -> Text { "{href_of(find)}" }

pub fn animal_query(find: Find, restoration: Restoration) -> Text {
  "{puzzle_query(find)}&animal={restoration.code(find)}"
}

// Leaves the address with nothing but this find, and makes no step for Back.
pub fn make_plain(find: Find) { router.replace(href_of(find)) }

pub fn dig_in(quarry: Quarry) {
  router.push(href_of(Find { quarry, number: 1 + Random.below(99_999) }))
}
