import ./bench { Bench }
import ./fossil { Find, Fossil }
import ./heading { Heading }
import ./unpacking

// The least is a third of the smallest window.
test "a fossil is all in view on any canvas, as it arrives and in one piece" (
  find: Find,
  facing: Heading,
  more_width: u8,
  more_height: u8,
) {
  fossil = Fossil(find)
  size = plane.point(106.0 + F64(more_width), 100.0 + F64(more_height))
  arrived = [unpacking.wide_aspect, unpacking.tall_aspect].map(it => unpacking.unpack(fossil, it))
  for bench in arrived + [Bench.whole(fossil, arrived[0].shape().strains, facing)] {
    expect Camera.showing(bench.bounds(fossil), size).shows(bench.bounds(fossil), size)
  }
}
