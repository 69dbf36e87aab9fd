// Makes all 399,996 fossils, and checks that they're the ones that were first released. It takes a
// few minutes, so the gate leaves it out. Run it after any change to the generator or the
// toolchain:
//
//     stet build slow/every_find.stet && tmp/every_find
import parallel
import /site/src/rules/fingerprint { combined, fingerprint }
import /site/src/rules/fossil { Find, Fossil }
import /site/src/rules/quarry { Quarry }

const finds_per_quarry = 99_999

table released_fingerprint(quarry: Quarry) -> u32 {
  :lagoon   => 1703601853
  :cliffs   => 2754281274
  :badlands => 3192187740
  :fold     => 606456405
}

fn main() -> u8 {
  var has_failed = false
  for quarry in Quarry.all {
    fingerprints =
      parallel.filled_by(finds_per_quarry, i => fingerprint(Fossil(Find { quarry, number: i + 1 })))
    is_unchanged = combined(fingerprints) == released_fingerprint(quarry)
    Console.print("{quarry.title}: {if is_unchanged { "unchanged" } else { "CHANGED" }}")
    if not is_unchanged { has_failed = true }
  }

  if has_failed { 1 } else { 0 }
}
