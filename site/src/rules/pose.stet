// Where a slab lies on the bench, and what shape it's in.
import ./heading { Heading }
import ./plane { Matrix, Point }
import ./strain { Strain }

// A slab is strained, then turned, and then moved so that its pivot is `at` this point.
pub data Pose {
  strain: Strain = Strain {},
  heading: Heading = 0,
  at: Point = plane.point(0.0, 0.0),
}

// Every slab is drawn and measured through this map. It never changes an area, and never mirrors.
pub fn Pose.matrix(self) -> Matrix {
  claim (result.area_factor() - 1.0).abs() <= 1e-11

  heading.rotation(@heading).after(@strain.matrix())
}

// A millimeter of the true fossil is from half to two millimeters long on the bench, whichever way
// it points. These lengths are squared.
pub proof fn at_most_twice_as_long(pose: Pose, line: Point) {
  require plane.is_unit(line)

  claim 0.25 - 1e-6 <= pose.matrix().apply(line).length_squared() <= 4.0 + 1e-6

  plane.turning_keeps_the_spread(heading.rotation(pose.heading), pose.strain.matrix())
  plane.lengths_are_limited(pose.matrix(), line)
}

// Where a point of the slab lies on the bench, given its offset from the pivot in the true fossil.
pub fn Pose.place(self, offset: Point) -> Point { @at + @matrix().apply(offset) }

pub fn Pose.offset_under(self, spot: Point) -> Point { @matrix().inverse().apply(spot - @at) }

pub fn Pose.looks_like(self, other: Pose) -> Bool {
  @heading == other.heading
    and plane.distance(@at, other.at) < 0.001
    and @strain.upright.is_near(other.strain.upright, 1e-6)
    and @strain.slanted.is_near(other.strain.slanted, 1e-6)
}

// Pulls the slab about its pivot, in the bench's directions. One stretch on top of another also
// turns a slab a little, so the result is split into a new strain and a new heading.
pub fn Pose.stretched(self, pull: Strain) -> Pose {
  whole = pull.matrix().after(@matrix())
  facing = heading.from_radians((whole.x.y - whole.y.x).atan2(whole.x.x + whole.y.y))
  shape = heading.rotation(facing).inverse().after(whole)
  strain = Strain.nearest((shape.x.x - shape.y.y) / 2.0, (shape.x.y + shape.y.x) / 2.0)
  Pose { strain, heading: facing, at: @at }
}
