import ./bench { Bench }
import ./fossil { Find, Fossil }
import ./heading { Heading }
import ./joining
import ./pose { Pose }
import ./strain { Strain }

pub fn five_slabs() -> Fossil { Fossil(Find { quarry: :cliffs, number: 7 }) }

// Every slab has its true shape and lies in its true place, though none is joined.
pub fn laid_out(fossil: Fossil, facing: Heading = 0) -> Bench {
  rotation = heading.rotation(facing)
  Bench.loose(fossil.slabs.map(it => Pose { heading: facing, at: rotation.apply(it.pivot()) }))
}

// Joined up, and then pulled slab by slab, as a player would.
pub fn joined(fossil: Fossil, pulls: [Strain], facing: Heading = 0) -> Bench {
  var bench = laid_out(fossil, facing: facing)
  _ = joining.join(fossil, edit bench, 0)
  for slab, pull in pulls { bench.stretch(fossil, slab, pull) }
  bench
}
