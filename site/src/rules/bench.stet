// The workbench, and the moves that a player can make on it.
import json { Json }
import ./fossil { Fossil }
import ./heading { Heading }
import ./joining
import ./plane { Bounds, Point }
import ./pose { Pose }
import ./settling { settled_places }
import ./strain { Strain }

// Slabs that have been joined are in the same group, and move and turn as one.
pub data Piece { pose: Pose, group: Int }

// There's a piece for each of the fossil's slabs, in the same order.
pub type Bench { pub readonly pieces: List<Piece> }
  // Joined slabs all face the same way.
  // allow(slow-guard): a bench has at most nine pieces.
  claim every a in @pieces {
    every b in @pieces { a.group != b.group or a.pose.heading == b.pose.heading }
  }

pub Bench is Json

// All that a restoration is judged by. It leaves out where things lie and which way they face.
pub data Shape { strains: List<Strain>, groups: List<Int> }

pub fn Bench.loose(poses: [Pose]) -> Bench {
  claim result.pieces.size == poses.size
  claim every a in 0..poses.size {
    every b in 0..a { not result.are_joined(a, b) }
  }

  Bench { pieces: List.filled_by(poses.size, i => Piece { pose: poses[i], group: i }) }
}

// A skeleton that was joined up on another bench. Its seams decide where its slabs lie.
pub fn Bench.whole(fossil: Fossil, strains: [Strain], facing: Heading) -> Bench {
  claim result.is_in_one_piece() and identical(result.shape().strains[..], strains)
  claim every it in result.pieces { it.pose.heading == facing }

  var bench = Bench {
    pieces: strains.map(strain => Piece { pose: Pose { strain, heading: facing }, group: 0 }),
  }

  bench.settle(fossil, 0)
  bench
}

pub fn Bench.shape(self) -> Shape {
  claim result.strains.size == @pieces.size and result.groups.size == @pieces.size
  claim every slab, it in @pieces {
    result.groups[slab] == it.group and identical(result.strains[slab], it.pose.strain)
  }

  Shape { strains: @pieces.map(it => it.pose.strain), groups: @pieces.map(it => it.group) }
}

pub fn Bench.pose(self, slab: Int) -> Pose { @pieces[slab].pose }

pub fn Bench.are_joined(self, a: Int, b: Int) -> Bool { @pieces[a].group == @pieces[b].group }

pub spec fn Bench.is_in_one_piece(self) -> Bool {
  every a in 0..@pieces.size {
    every b in 0..@pieces.size { @are_joined(a, b) }
  }
}

// Whether two benches differ by no more than rounding errors.
pub fn Bench.looks_like(self, other: Bench) -> Bool {
  if @pieces.size != other.pieces.size { return false }

  for slab, it in @pieces {
    if it.group != other.pieces[slab].group or not it.pose.looks_like(other.pose(slab)) {
      return false
    }
  }

  true
}

// The slabs that are joined to this one, and the slab itself.
pub fn Bench.group_of(self, slab: Int) -> List<Int> {
  List.filled_by(@pieces.size, i => i).filter(other => @are_joined(slab, other))
}

// Where a point of the true fossil now lies, if it's carried by this slab.
pub fn Bench.place(self, fossil: Fossil, slab: Int, spot: Point) -> Point {
  @pose(slab).place(spot - fossil.slabs[slab].pivot())
}

pub fn Bench.outline(self, fossil: Fossil, slab: Int) -> List<Point> {
  (matrix, at, pivot) = (@pose(slab).matrix(), @pose(slab).at, fossil.slabs[slab].pivot())
  fossil.slabs[slab].outline.map(it => at + matrix.apply(it - pivot))
}

pub fn Bench.slide(edit self, slab: Int, offset: Point) {
  claim identical(@shape(), old @shape())

  group = @pieces[slab].group
  @pieces = @pieces.map(it => {
    at = if it.group == group { it.pose.at + offset } else { it.pose.at }
    Piece { ..it, pose: Pose { ..it.pose, at } }
  })
}

// Turns a slab about its pivot, along with all that's joined to it.
pub fn Bench.turn(edit self, slab: Int, amount: Int) {
  claim identical(@shape(), old @shape())
  claim @pose(slab).heading == heading.turned(old @pose(slab).heading, amount)

  held = copy @pieces[slab]
  rotation = heading.rotation(heading.turned(0, amount))
  facing = heading.turned(held.pose.heading, amount)
  @pieces = @pieces.map(it => {
    at = held.pose.at + rotation.apply(it.pose.at - held.pose.at)
    if it.group == held.group {
      Piece { ..it, pose: Pose { ..it.pose, heading: facing, at } }
    } else {
      it
    }
  })
}

// A slab can still be stretched once it's joined. It then keeps its group's heading, and its
// neighbors shift to stay against it.
pub fn Bench.stretch(edit self, fossil: Fossil, slab: Int, pull: Strain) {
  claim @shape().groups == old @shape().groups
  claim every i, it in @pieces {
    i == slab or identical(it.pose.strain, old @pieces[i].pose.strain)
  }

  stretched = @pose(slab).stretched(pull)
  if is_loose(@pieces, slab) {
    @pieces[slab].pose = stretched
  } else {
    @pieces[slab].pose.strain = stretched.strain
    @settle(fossil, slab)
  }
}

fn is_loose(pieces: [Piece], slab: Int) -> Bool {
  for i, it in pieces {
    if i != slab and it.group == pieces[slab].group { return false }
  }

  true
}

// Makes one group of two. The first turns to face as the second does.
pub fn Bench.merge(edit self, fossil: Fossil, moving: Int, staying: Int) {
  // No other move joins slabs, so this holds for every join that's made on the page.
  proved require joining.can_join(fossil, self, moving, staying)

  claim identical(@shape().strains, old @shape().strains)
  claim @are_joined(moving, staying)

  // The first group becomes part of the second. Nothing else joins, and nothing comes apart.
  claim @pieces.size == old @pieces.size
  claim every i, it in old @pieces {
    @pieces[i].group
      == if it.group == old @pieces[moving].group { old @pieces[staying].group } else { it.group }
  }

  claim every a in 0..@pieces.size {
    every b in 0..@pieces.size { not old @are_joined(a, b) or @are_joined(a, b) }
  }

  @turn(moving, @pose(staying).heading - @pose(moving).heading)
  (from, target) = (@pieces[moving].group, copy @pieces[staying])
  @pieces = @pieces.map(it => {
    pose = Pose { ..it.pose, heading: target.pose.heading }
    if it.group == from { Piece { pose, group: target.group } } else { it }
  })

  @settle(fossil, staying)
}

// Closes a group's cracks as far as its slabs' shapes allow, without moving `anchor`.
fn Bench.settle(edit self, fossil: Fossil, anchor: Int) {
  claim identical(@shape(), old @shape())

  places = settled_places(self, fossil, anchor)
  @pieces = List.filled_by(@pieces.size, i => {
    Piece { ..@pieces[i], pose: Pose { ..@pieces[i].pose, at: places[i] } }
  })
}

pub fn Bench.bounds(self, fossil: Fossil) -> Bounds {
  Bounds.round(List.filled_by(@pieces.size, i => i).flat_map(slab => @outline(fossil, slab)))
}
