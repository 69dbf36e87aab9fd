import ./bench { Bench }
import ./fossil { Find, Fossil }
import ./heading { Heading }
import ./pose { Pose }

pub fn five_slabs() -> Fossil { Fossil(Find { quarry: :cliffs, number: 7 }) }

// Every slab has its true shape and lies in its true place, though none is joined.
pub fn laid_out(fossil: Fossil, facing: Heading = 0) -> Bench {
  rotation = heading.rotation(facing)
  Bench.loose(fossil.slabs.map(it => Pose { heading: facing, at: rotation.apply(it.pivot()) }))
}
