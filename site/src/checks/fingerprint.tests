// Links and saves hold only a find's number, so what a number gives must never change. These
// figures came from each quarry's first release. If one fails, mend the generator: new
// figures would mean that every shared link and saved bench now opens a different fossil.
import ../rules/fossil { Find, Number }
import ../rules/quarry { Quarry }

fn of_find(quarry: Quarry, number: Number) -> u32 { fingerprint(Fossil(Find { quarry, number })) }

fn of_first_fifty(quarry: Quarry) -> u32 {
  combined(List.filled_by(50, i => of_find(quarry, i + 1)))
}

test of_first_fifty {
  :lagoon   => 2801791730
  :cliffs   => 2775715910
  :badlands => 4105080144
  :bed      => 1313318507
  :fold     => 2957121575
}

// Each quarry's last find, and the one whose rock takes the most tries to crack.
test of_find {
  :lagoon, 99_999   => 2067487189
  :lagoon, 53_514   => 3920771631
  :cliffs, 99_999   => 1913254893
  :cliffs, 63_747   => 3769415506
  :badlands, 99_999 => 66229582
  :badlands, 65_267 => 3510435871
  :bed, 99_999      => 3582954023
  :bed, 36_379      => 1868298465
  :fold, 99_999     => 339135137
  :fold, 35_457     => 2238300244
}
