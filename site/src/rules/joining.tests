import ./fossil { Find }
import ./heading { Heading }
import ./helpers { five_slabs, laid_out }
import ./plane { point }
import ./pose { Pose }
import ./strain { Strain }
import ./unpacking

// Only the two slabs of the first seam are left in place.
fn one_pair(fossil: Fossil, facing: Heading) -> Bench {
  var bench = laid_out(fossil, facing: facing)
  for slab in 0..fossil.slabs.size {
    if fossil.seams[0].across_from(slab) is none { bench.slide(slab, point(5000.0, 0.0)) }
  }

  bench
}

test "slabs in their true places all join, whichever way they face" (find: Find, facing: Heading) {
  fossil = Fossil(find)
  var bench = laid_out(fossil, facing: facing)
  expect join(fossil, edit bench, 0) and bench.group_of(0).size == fossil.slabs.size
  expect not join(fossil, edit bench, 0)
}

test "neighbors join from 69 mm, but not from 71" (facing: Heading) {
  fossil = five_slabs()
  slab = fossil.seams[0].first
  var bench = one_pair(fossil, facing)
  bench.slide(slab, point(0.0, 71.0))
  expect not join(fossil, edit bench, slab)
  bench.slide(slab, point(0.0, -2.0))
  expect join(fossil, edit bench, slab) and bench.group_of(slab).size == 2
}

test "edges that touch at too great an angle meet, but don't join" (facing: Heading) {
  fossil = five_slabs()
  seam = fossil.seams[0]
  for (twist, is_lined_up) in [(240, true), (-240, true), (241, false), (-241, false)] {
    var bench = one_pair(fossil, facing)
    bench.turn(seam.first, twist)
    target = bench.place(fossil, seam.second, seam.middle)
    bench.slide(seam.first, target - bench.place(fossil, seam.first, seam.middle))
    expect meeting(fossil, bench, seam.first)?.is_lined_up() == some(is_lined_up)
    expect join(fossil, edit bench, seam.first) == is_lined_up
  }
}

test "slabs that were never neighbors don't join, even one on top of the other" {
  fossil = five_slabs()
  var strangers = 0
  for b in 0..5 {
    for a in 0..b {
      if fossil.seams.any(it => it.first == a and it.second == b) { continue }

      var bench = Bench.loose(List.filled_by(5, slab => {
        Pose { at: point(if slab == a or slab == b { 0.0 } else { 5000.0 }, 0.0) }
      }))

      expect not join(fossil, edit bench, a) and not join(fossil, edit bench, b)
      strangers += 1
    }
  }

  expect strangers > 0
}

test "a slab whose place has overflowed joins nothing" {
  fossil = five_slabs()
  var bench = laid_out(fossil)
  for far in [F64.infinity(), -F64.infinity()] { bench.slide(0, point(far, 0.0)) }
  expect not join(fossil, edit bench, 0)
}

test "squeezed slabs have the same limits at every one of the 3,600 headings" {
  fossil = five_slabs()
  seam = fossil.seams[0]
  for facing in 0..heading.full_turn {
    for (twist, gap, should_join) in [
      (240, 69.99, true), (-240, 69.99, true), (0, 70.01, false), (241, 0.0, false),
    ] {
      var bench = Bench.loose(List.filled_by(5, slab => Pose {
        strain: Strain.along(F64(slab), 1.4),
        heading: heading.turned(facing, if slab == seam.first { twist } else { 0 }),
        at: point(5000.0 * F64(slab), 0.0),
      }))

      target = bench.place(fossil, seam.second, seam.middle) + plane.direction(F64(facing)) * gap
      bench.slide(seam.first, target - bench.place(fossil, seam.first, seam.middle))
      expect join(fossil, edit bench, seam.first) == should_join
    }
  }
}

// Which way a slab's side of a seam runs on the bench, as a player sees it.
fn bearing(fossil: Fossil, bench: Bench, slab: Int, seam: Seam) -> Heading {
  ends = [seam.line[0], seam.line[seam.line.size - 1]].map(it => bench.place(fossil, slab, it))
  heading.from_radians(plane.angle_of(ends[1] - ends[0]))
}

// Lays the moving slab's edge across the other's, middle to middle and at this angle.
fn lay_edge(fossil: Fossil, edit bench: Bench, seam: Seam, moving: Int, angle: Int) {
  staying = seam.across_from(moving) else panic("that isn't its seam")
  wanted = bearing(fossil, bench, staying, seam) + angle
  bench.turn(moving, wanted - bearing(fossil, bench, moving, seam))
  target = bench.place(fossil, staying, seam.middle)
  bench.slide(moving, target - bench.place(fossil, moving, seam.middle))
}

// The slabs are squeezed as they arrive, but face one way and lie far apart.
fn arrived_apart(fossil: Fossil, facing: Heading) -> Bench {
  arrived = unpacking.unpack(fossil, unpacking.wide_aspect)
  Bench.loose(List.filled_by(fossil.slabs.size, slab => Pose {
    strain: arrived.pose(slab).strain,
    heading: facing,
    at: point(5e3 * F64(slab), 0.0),
  }))
}

test "edges that a player has lined up join, however the slabs face and are squeezed" (
  find: Find,
  facing: Heading,
  pull: u8,
) {
  fossil = Fossil(find)
  var apart = arrived_apart(fossil, facing)
  apart.stretch(fossil, 0, Strain.along(F64(pull), 1.0 + F64(pull) / 128.0))
  for seam in fossil.seams {
    for moving in [seam.first, seam.second] {
      for angle in [0, 238, -238, 242, -242, 900, 1800] {
        var bench = copy apart
        lay_edge(fossil, edit bench, seam, moving, angle)
        twist = heading.between(bench.pose(seam.first).heading, bench.pose(seam.second).heading)
        _ = join(fossil, edit bench, moving)
        expect bench.are_joined(seam.first, seam.second) == (angle.abs() < 240 or twist <= 240)
        expect bench.shape().strains == apart.shape().strains
      }
    }
  }
}

test "a fit by headings still joins when another edge of the slab is lined up too" (find: Find) {
  fossil = Fossil(find)
  apart = arrived_apart(fossil, 0)
  for seam in fossil.seams {
    for other in fossil.seams {
      rival = other.across_from(seam.first) else continue
      if rival == seam.second { continue }

      var bench = copy apart
      bench.turn(seam.second, 230)
      target = bench.place(fossil, seam.first, seam.middle)
      bench.slide(seam.second, target - bench.place(fossil, seam.second, seam.middle))
      lay_edge(fossil, edit bench, other, rival, 0)
      if heading.between(bench.pose(rival).heading, 0) <= 240 { continue }

      _ = join(fossil, edit bench, seam.first)
      expect bench.are_joined(seam.first, seam.second)
    }
  }
}

// How far apart the two sides of the worst joined seam are.
fn widest_crack(fossil: Fossil, bench: Bench) -> F64 {
  joined = fossil.seams.filter(it => bench.are_joined(it.first, it.second))
  gaps = joined.map(it => {
    distance(bench.place(fossil, it.first, it.middle), bench.place(fossil, it.second, it.middle))
  })

  gaps.max() else 0.0
}

fn far_apart(fossil: Fossil) -> Bench {
  Bench.loose(List.filled_by(fossil.slabs.size, slab => Pose { at: point(5e3 * F64(slab), 0.0) }))
}

// Puts a seam's first slab down 60 mm and 20° from its place.
fn join_roughly(fossil: Fossil, edit bench: Bench, seam: Seam) {
  bench.turn(seam.first, 200)
  target = bench.place(fossil, seam.second, seam.middle) + point(60.0, 0.0)
  bench.slide(seam.first, target - bench.place(fossil, seam.first, seam.middle))
  expect join(fossil, edit bench, seam.first)
}

test "two pairs of slabs that touch only at a corner snap together there" {
  fossil = Fossil(Find { quarry: :fold, number: 4371 })
  var bench = far_apart(fossil)
  for pair in [(1, 8), (0, 7), (1, 7)] {
    seam = fossil.seams.first_where(it => (it.first, it.second) == pair) else panic("no such seam")
    join_roughly(fossil, edit bench, seam)
  }

  expect bench.group_of(0) == [0, 1, 7, 8] and widest_crack(fossil, bench) < 0.001
}

// Joins along each of these seams that's still open. The slabs are made true before that, or after.
fn leaves_no_crack(fossil: Fossil, seams: [Seam], is_after: Bool) -> Bool {
  var bench = far_apart(fossil)
  squeeze = if is_after { 1.4 } else { 1.0 }
  for slab in 0..fossil.slabs.size {
    bench.stretch(fossil, slab, Strain.along(F64(slab), squeeze))
  }

  for seam in seams {
    if not bench.are_joined(seam.first, seam.second) { join_roughly(fossil, edit bench, seam) }
  }

  for slab in 0..fossil.slabs.size {
    if is_after {
      bench.stretch(fossil, slab, Strain.along(F64(slab), 1.0 / squeeze))
    }
  }

  widest_crack(fossil, bench) < 0.001
}

test "true slabs leave no crack, whole or in two pairs that meet at the shortest seam" (
  find: Find,
  is_after: Bool,
) {
  fossil = Fossil(find)
  expect leaves_no_crack(fossil, fossil.seams, is_after)

  shortest = fossil.seams.min_by(it => it.length) else panic("there's always a seam")
  for a in fossil.seams.filter(it => it.across_from(shortest.first) is not none) {
    for b in fossil.seams.filter(it => it.across_from(shortest.second) is not none) {
      expect leaves_no_crack(fossil, [a, b, shortest], is_after)
    }
  }
}
