// A number that stands for all that a find gives. Only the tests and slow/every_find.stet use it.
import fnv
import ../rules/fossil { Fossil }
import ../rules/naming
import ../rules/plane { Point }
import ../rules/shells { Shell }
import ../rules/unpacking

type Digest { bytes: List<u8> = [] }

fn Digest.add_whole(edit self, number: Int) { @bytes.put_le32(u32.wrap(number)) }

// Thousandths are far finer than a player can see, and far coarser than one machine's sines differ
// from another's.
fn Digest.add(edit self, number: F64) {
  @add_whole((1000.0 * number).round().to_int() else panic("a measurement isn't a number"))
}

fn Digest.add_point(edit self, spot: Point) {
  @add(spot.x)
  @add(spot.y)
}

fn Digest.add_shell(edit self, shell: Shell) {
  @add_point(shell.center)
  @add(shell.radius)
  @add(shell.twist)
}

// It covers the animal, how its rock broke, and how each slab is squeezed and turned on arrival.
// Where the slabs are laid out depends on the window, so that's left out.
pub fn fingerprint(fossil: Fossil) -> u32 {
  var digest = Digest {}
  digest.bytes.extend("{naming.genus(fossil.find)} {fossil.species.crest.name}")
  digest.add(fossil.species.hue)
  for slab in fossil.slabs {
    for spot in slab.outline { digest.add_point(spot) }
    for shell in slab.shells() { digest.add_shell(shell) }
    if slab.is_bare() { digest.add_point(slab.pivot()) }
    for it in slab.clue_bones() { digest.bytes.extend("{it.side.name} {it.pair.name}") }
  }

  for seam in fossil.seams {
    for slab in [seam.first, seam.second] { digest.add_whole(slab) }
    digest.add_point(seam.middle)
    digest.add(seam.length)
  }

  for it in fossil.bones {
    digest.bytes.extend("{it.bone.side.name} {it.bone.part.name}")
    for section in it.bone.sections {
      digest.add_point(section.center)
      digest.add(section.radius)
    }

    for fragment in it.fragments {
      for number in [fragment.slab, fragment.from, fragment.to] { digest.add_whole(number) }
    }
  }

  for piece in unpacking.unpack(fossil, 1.0).pieces {
    digest.add(piece.pose.strain.upright)
    digest.add(piece.pose.strain.slanted)
    digest.add_whole(piece.pose.heading)
  }

  fnv.hash_32(digest.bytes)
}

// One fingerprint for many.
pub fn combined(fingerprints: [u32]) -> u32 {
  var digest = Digest {}
  for it in fingerprints { digest.add_whole(it) }

  fnv.hash_32(digest.bytes)
}
