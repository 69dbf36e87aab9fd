// A new animal is named for whatever stands out about it, which is often the restorer's doing.
import ./creature { Creature, end_of }
import ./fossil { Find }

pub table Epithet | meaning: Str       | remark: Str {
  verus           | "the true"         | "It flies just as it did 150 million years ago."
  claudicans      | "the limping"      | "One wing is longer than the other, so it lurches through the air."
  brevipennis     | "the short-winged" | "Those stubby wings have to beat very fast."
  longipennis     | "the long-winged"  | "It has more wing than it knows what to do with."
  longicollis     | "the long-necked"  | "Its head arrives some time before the rest of it."
  nasutus         | "the big-nosed"    | "It's a wonder that it can hold that beak up."
  dubius          | "the doubtful"     | "It stays up, but the experts have questions."
}

pub fn epithet(made: Creature, original: Creature, is_accepted: Bool) -> Epithet {
  claim (result == :verus) == is_accepted

  reach = made.wingspan() / original.wingspan()
  if is_accepted { return :verus }
  if made.imbalance().abs() > 0.08 { return :claudicans }
  if reach < 0.9 { return :brevipennis }
  if reach > 1.1 { return :longipennis }
  if end_of(made.neck).length() > 1.12 * end_of(original.neck).length() { return :longicollis }
  if made.skull.x.length() > 1.12 * original.skull.x.length() { return :nasutus }
  :dubius
}

const beginnings = [
  "Aero", "Litho", "Thalasso", "Auro", "Nephelo", "Zephyro", "Halo", "Petro", "Helio",
]

const endings = ["dactylus", "pteryx", "draco", "gnathus", "rhynchus", "venator", "nauta"]

pub fn genus(find: Find) -> Text {
  var rng = find.rng(:genus)
  beginning = beginnings[rng.below(beginnings.size)]
  "{beginning}{endings[rng.below(endings.size)]}"
}
