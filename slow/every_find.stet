// There are only 499,995 fossils, so this makes them all and plays each one to the end. It takes
// about 9 minutes, so the gate leaves it out. Run it after changing the rules or the toolchain:
//
//     stet build slow/every_find.stet && tmp/every_find
import parallel
import /site/src/checks/fingerprint { combined, fingerprint }
import /site/src/rules/fossil { Find, Fossil }
import /site/src/checks/inspection
import /site/src/rules/quarry { Quarry }
import /site/src/rules/unpacking
import /site/src/rules/verdict { judge }
import /site/src/checks/walkthrough { Walkthrough }

const finds_per_quarry = 99_999

// These came from each quarry's first release. See fingerprint.tests.
table released_fingerprint(quarry: Quarry) -> u32 {
  :lagoon   => 1703601853
  :cliffs   => 2754281274
  :badlands => 3192187740
  :bed      => 13378223
  :fold     => 606456405
}

type Fault =
  | shell_off_slab
  | shell_on_bone
  | bone_off_slab
  | boneless_slab
  | wrong_slabs_bare
  | clue_bone_misplaced
  | twin_mismeasured
  | number_too_small
  | arrives_round
  | cannot_be_finished
  | cannot_be_finished_by_its_clues

fn faults_of(fossil: Fossil) -> List<Fault> {
  arrived = unpacking.unpack(fossil, unpacking.wide_aspect)
  Fault.all.filter(fault => match fault {
    :shell_off_slab => not inspection.are_shells_on_slabs(fossil)
    :shell_on_bone => not inspection.are_shells_clear(fossil)
    :bone_off_slab => not inspection.are_bones_on_slabs(fossil)
    :boneless_slab => not inspection.has_bone_on_every_slab(fossil)
    :wrong_slabs_bare => not inspection.are_bare_slabs_bare(fossil)
    :clue_bone_misplaced => not inspection.are_clue_bones_placed(fossil)
    :twin_mismeasured => not inspection.are_twins_nearly_true(fossil)
    :number_too_small => not inspection.are_numbers_readable(fossil)
    :arrives_round =>
      judge(fossil, arrived.shape()).shells.any(it => it is some(roundness) and roundness > 70)
    :cannot_be_finished =>
      not judge(fossil, Walkthrough(fossil, copy arrived).bench.shape()).is_accepted()
    :cannot_be_finished_by_its_clues => fossil.find.quarry == :bed
      and not judge(fossil, Walkthrough.by_the_clues(fossil, copy arrived).bench.shape())
        .is_accepted()
  })
}

fn is_sound(quarry: Quarry) -> Bool {
  outcomes = parallel.filled_by(finds_per_quarry, i => {
    fossil = Fossil(Find { quarry, number: i + 1 })
    (fingerprint(fossil), faults_of(fossil))
  })

  var faulty = 0
  for i, (_, faults) in outcomes {
    for fault in faults {
      Console.print("{quarry.title}, find no. {i + 1}: {fault.name}")
    }

    if not faults.is_empty() { faulty += 1 }
  }

  is_unchanged = combined(outcomes.map(it => it.0)) == released_fingerprint(quarry)
  Console.print(
    "{quarry.title}: {faulty} faulty, and {if is_unchanged { "none" } else { "SOME" }} changed"
  )
  is_unchanged and faulty == 0
}

fn main() -> u8 {
  if Quarry.all.count(quarry => not is_sound(quarry)) == 0 { 0 } else { 1 }
}
