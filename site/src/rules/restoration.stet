// A skeleton in one piece, and the code that stands for it in an animal's link.
//
// The code is in hex. It has two bytes for the heading, two floats for each slab's strain, and a
// checksum. The floats aren't rounded, since any rounding could tip a figure that's on the edge.
// Links that have been sent depend on this layout, so it can never change.
import codec
import crc
import ./bench { Bench }
import ./fossil { Find, Fossil }
import ./heading { Heading }
import ./strain { Strain }
import ./verdict { judge }

const heading_size = 2
const strain_size = 16
const checksum_size = 4

pub data Restoration { strains: List<Strain>, facing: Heading }

pub fn Restoration.on(bench: Bench) -> Restoration {
  Restoration { strains: bench.shape().strains, facing: bench.pose(0).heading }
}

pub fn Restoration.bench(self, fossil: Fossil) -> Bench { Bench.whole(fossil, @strains, @facing) }

pub fn Restoration.code(self, find: Find) -> Text { codec.hex(@to_bytes(find)) }

pub fn Restoration.from_code(code: Str, find: Find) -> Restoration? {
  from_bytes(try codec.from_hex(code), find)
}

// The layout, apart from the checksum.
spec fn spells(bytes: [u8], facing: Heading, strains: [Strain]) -> Bool {
  bytes.be16(0) == u16(facing) and every slab, it in strains {
    bytes.be64(2 + 16 * slab) == it.upright.bits()
      and bytes.be64(10 + 16 * slab) == it.slanted.bits()
  }
}

fn Restoration.to_bytes(self, find: Find) -> List<u8> {
  claim result.size == 6 + 16 * @strains.size and spells(result, @facing, @strains)
  claim result.be32(result.size - 4) == checksum(find, result[..result.size - 4])

  var bytes = List<u8>()
  bytes.put_be16(u16(@facing))
  for slab, it in @strains {
    invariant bytes.size == 2 + 16 * slab and spells(bytes, @facing, @strains[..slab])

    bytes.put_be64(it.upright.bits())
    bytes.put_be64(it.slanted.bits())
  }

  bytes.put_be32(checksum(find, bytes))
  bytes
}

fn from_bytes(bytes: [u8], find: Find) -> Restoration? {
  spec count = find.quarry.slab_count
  claim (result is not none)
    == (bytes.size == 6 + 16 * count
      and bytes.be32(bytes.size - 4) == checksum(find, bytes[..bytes.size - 4])
      and bytes.be16(0) is some(facing)
      and facing < 3600
      and every slab in 0..count { strain_at(bytes, slab) is not none })
  claim if result is some(it) {
    it.strains.size == count
      and bytes.be16(0) == u16(it.facing)
      and every slab, strain in it.strains { identical(strain_at(bytes, slab), some(strain)) }
  }

  end = heading_size + strain_size * find.quarry.slab_count
  if bytes.size != end + checksum_size or bytes.be32(end) != checksum(find, bytes[..end]) {
    return none
  }

  var strains = List<Strain>()
  for slab in 0..find.quarry.slab_count { strains.push(try strain_at(bytes, slab)) }
  Restoration { strains, facing: try Heading.of(try bytes.be16(0)) }
}

fn strain_at(bytes: [u8], slab: Int) -> Strain? {
  at = heading_size + strain_size * slab
  Strain.exactly(F64.from_bits(try bytes.be64(at)), F64.from_bits(try bytes.be64(at + 8)))
}

// It starts from the find, so that one fossil's stretches can't be put on another's bones.
fn checksum(find: Find, bytes: [u8]) -> u32 { crc.crc32(u32(find.seed()), bytes) }

pub proof fn a_code_reads_back(restoration: Restoration, find: Find) {
  require restoration.strains.size == find.quarry.slab_count

  claim identical(Restoration.from_code(restoration.code(find), find), some(restoration))
  claim restoration.code(find).size <= 300
}

pub proof fn a_cut_code_is_refused(restoration: Restoration, find: Find, cut: Str) {
  require restoration.strains.size == find.quarry.slab_count, cut.size < restoration.code(find).size

  claim Restoration.from_code(cut, find) is none
}

pub proof fn a_changed_byte_is_refused(bytes: [u8], changed: [u8], at: Int, find: Find) {
  require 0 <= at < bytes.size, changed.size == bytes.size, changed[at] != bytes[at]
  require changed == bytes.with_item_at(at, changed[at])

  claim if from_bytes(bytes, find) is not none { from_bytes(changed, find) is none }

  end = bytes.size - 4
  if at < end {
    crc.crc32_shows_change(u32(find.seed()), bytes[..end], at, changed[at])
  }
}

// The friend's bench has the sender's stretches and heading, and gets their verdict.
pub proof fn a_friend_sees_the_same(fossil: Fossil, mine: Bench) {
  require mine.pieces.size == fossil.slabs.size, mine.is_in_one_piece()

  claim if Restoration.on(mine).bench(fossil) returns theirs {
    theirs.is_in_one_piece()
      and identical(theirs.shape().strains, mine.shape().strains)
      and every slab, it in mine.pieces { theirs.pose(slab).heading == it.pose.heading }
  }

  claim if Restoration.on(mine).bench(fossil) returns theirs
      and judge(fossil, theirs.shape()) returns seen
      and judge(fossil, mine.shape()) returns judged {
    identical(seen, judged)
  }
}
