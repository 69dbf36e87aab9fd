import ./creature { Creature }
import ./helpers { joined }
import ./quarry { Quarry }
import ./verdict { judge }

const lagoon_7 = Find { quarry: :lagoon, number: 7 }

fn lopsided(quarry: Quarry) -> Restoration {
  Restoration {
    strains: List.filled_by(quarry.slab_count, slab => Strain.along(F64(slab), 1.3)),
    facing: 1234,
  }
}

test "a code gives back just the animal, the verdict and the heading that were sent" (
  find: Find,
  pulls: [Strain; 9],
  facing: Heading,
) {
  fossil = Fossil(find)
  mine = joined(fossil, pulls[..fossil.slabs.size], facing: facing)
  code = Restoration.on(mine).code(find)
  opened = (Restoration.from_code(code, find) else panic("unreadable")).bench(fossil)
  expect judge(fossil, opened.shape()) == judge(fossil, mine.shape())
  expect Creature(fossil, opened.shape().strains) == Creature(fossil, mine.shape().strains)
  expect opened.pieces.all(it => it.pose.heading == facing) and code.size <= 300
}

test "a slab at the very limit of its stretch isn't eased or refused" {
  for degrees in 0..180 {
    strain = Strain.along(F64(degrees).to_radians(), 3.0)
    restoration = Restoration { strains: List.filled(3, strain), facing: 3599 }
    expect Restoration.from_code(restoration.code(lagoon_7), lagoon_7) == restoration
  }
}

// This was worked out apart from the page, with Python's struct and zlib.
test "a code that was sent long ago still reads the same" {
  code = "03843fd0000000000000bfe000000000000000000000000000000000000000000000"
    + "3fb999999999999a0000000000000000560650d4"
  strains = [Strain { upright: 0.25, slanted: -0.5 }, Strain {}, Strain { upright: 0.1 }]
  restoration = Restoration { strains: strains.list(), facing: 900 }
  expect Restoration.from_code(code, lagoon_7) == restoration and restoration.code(lagoon_7) == code
}

test "a code that's cut anywhere, or has any character changed or added, can't be read" {
  find = Find { quarry: each(Quarry.all), number: 12 }
  code = lopsided(find.quarry).code(find)
  expect Restoration.from_code(code, find) == lopsided(find.quarry)
  for at in 0..code.size {
    expect Restoration.from_code(code[..at], find) is none
    for other in "0123456789abcdefg -é".chars {
      changed = "{code[..at]}{other}{code[at + 1..]}"
      expect changed == code or Restoration.from_code(changed, find) is none
      expect Restoration.from_code("{code[..at + 1]}{other}{code[at + 1..]}", find) is none
    }
  }
}

test "one find's code can't be read as another's, even with as many slabs" {
  code = lopsided(:cliffs).code(Find { quarry: :cliffs, number: 7 })
  for quarry in Quarry.all {
    for number in 1..=200 {
      is_read = Restoration.from_code(code, Find { quarry, number }) is not none
      expect is_read == (quarry == :cliffs and number == 7)
    }
  }
}

fn forged(facing: u16, upright: F64, slanted: F64) -> Restoration? {
  var bytes = List<u8>()
  bytes.put_be16(facing)
  for part in [0.0, 0.0, 0.0, 0.0, upright, slanted] { bytes.put_be64(part.bits()) }
  bytes.put_be32(checksum(lagoon_7, bytes))
  Restoration.from_code(codec.hex(bytes), lagoon_7)
}

test "a good checksum doesn't let in a heading or a stretch that no bench could have" {
  expect forged(3599, 0.75, 0.0) is not none and forged(3600, 0.75, 0.0) is none
  for wild in [0.5, -0.76, 1e300, F64.infinity(), F64.nan()] {
    expect forged(0, 0.6, wild) is none and forged(0, wild, 0.6) is none
  }
}
