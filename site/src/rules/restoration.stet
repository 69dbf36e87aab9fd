// A skeleton in one piece, and the code that stands for it in an animal's link.
//
// The code is in hex. It has two bytes for the heading, two floats for each slab's strain, and a
// checksum. The floats aren't rounded, since any rounding could tip a figure that's on the edge.
// Links that have been sent depend on this layout, so it can never change.
import codec
import crc
import ./bench { Bench }
import ./fossil { Find, Fossil }
import ./heading { Heading }
import ./strain { Strain }

const heading_size = 2
const strain_size = 16
const checksum_size = 4

pub data Restoration { strains: List<Strain>, facing: Heading }

pub fn Restoration.on(bench: Bench) -> Restoration {
  Restoration { strains: bench.shape().strains, facing: bench.pose(0).heading }
}

pub fn Restoration.bench(self, fossil: Fossil) -> Bench { Bench.whole(fossil, @strains, @facing) }

pub fn Restoration.code(self, find: Find) -> Text {
  var bytes = List<u8>()
  bytes.put_be16(u16(@facing))
  for it in @strains {
    bytes.put_be64(it.upright.bits())
    bytes.put_be64(it.slanted.bits())
  }

  bytes.put_be32(checksum(find, bytes))
  codec.hex(bytes)
}

pub fn Restoration.from_code(code: Str, find: Find) -> Restoration? {
  bytes = try codec.from_hex(code)
  end = heading_size + strain_size * find.quarry.slab_count
  if bytes.size != end + checksum_size or bytes.be32(end) != checksum(find, bytes[..end]) {
    return none
  }

  var strains = List<Strain>()
  for slab in 0..find.quarry.slab_count {
    at = heading_size + strain_size * slab
    strains.push(
      try Strain.exactly(F64.from_bits(try bytes.be64(at)), F64.from_bits(try bytes.be64(at + 8)))
    )
  }

  Restoration { strains, facing: try Heading.of(try bytes.be16(0)) }
}

// It starts from the find, so that one fossil's stretches can't be put on another's bones.
fn checksum(find: Find, bytes: [u8]) -> u32 { crc.crc32(u32(find.seed()), bytes) }
