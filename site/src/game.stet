// The fossil that's being restored, and how it lies on the bench.
import ./rules/fossil { Find, Fossil }
import ./rules/unpacking

pub var fossil = Fossil(Find { quarry: :cliffs, number: 7 })
pub var bench = unpacking.unpack(@fossil, 1.5)
