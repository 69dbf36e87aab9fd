// A friend's animal, which comes by a link and lies on the bench unsaved until the first move.
import ./address
import ./entry
import ./rules/bench { Bench }
import ./rules/fossil { Find }
import ./saving

// It's none once it's been moved.
pub var animal = address.friends_animal

pub fn take_from_address() { @animal = address.friends_animal }

// The player's own bench for this fossil, if a move on the animal would replace it.
pub fn work_at_stake(find: Find) -> Bench? {
  friends_animal = try @animal
  own = try saving.notebook.dig_for(find)
  if own.is_at_stake(friends_animal) { own.bench } else { none }
}

// Makes the animal the player's own, and returns the work that it's about to replace.
pub fn adopt(find: Find) -> Bench? {
  // That work may have been saved or forgotten since this tab last looked.
  entry.check_in(find)
  replaced = work_at_stake(find)
  @animal = none

  // Otherwise a reload would give the friend's animal again.
  address.make_plain(find)
  replaced
}
