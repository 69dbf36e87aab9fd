// How a fossil arrives: squeezed, jumbled, and laid out so that no slab covers another.
import math { pi }
import ./bench { Bench }
import ./chance { within }
import ./fossil { Fossil }
import ./heading { full_turn }
import ./plane { Bounds, Point, point }
import ./pose { Pose }
import ./strain { Strain }

const spacing = 46.0

// A fossil arrives laid out for one of these two shapes of room.
pub const wide_aspect = 1.3
pub const tall_aspect = 0.85

// `aspect` is the width of the room that there is, over its height.
pub fn unpack(fossil: Fossil, aspect: F64) -> Bench {
  var rng = fossil.find.rng(:arrival)
  count = fossil.slabs.size

  // The directions are evenly spaced, so no two slabs are squeezed alike.
  first_angle = pi * rng.float()
  var angles = List.filled_by(count, i => first_angle + pi * F64(i) / F64(count))
  rng.shuffle(edit angles)

  var bench = Bench.loose(angles.map(angle => {
    factor = fossil.find.quarry.squeeze * within(edit rng, 0.95, 1.05)
    Pose { strain: Strain.along(angle, factor), heading: rng.below(full_turn) }
  }))

  tidy(fossil, edit bench, aspect)
  bench
}

pub fn is_untouched(fossil: Fossil, bench: Bench) -> Bool {
  [wide_aspect, tall_aspect].any(aspect => bench.looks_like(unpack(fossil, aspect)))
}

// One of a group's slabs, and the room that the whole group takes.
type Parcel { slab: Int, bounds: Bounds }

// Lays the groups out in rows, of whichever width suits the room best.
pub fn tidy(fossil: Fossil, edit bench: Bench, aspect: F64) {
  claim identical(bench.shape(), old bench.shape())

  var parcels = List<Parcel>()
  for slab in 0..bench.pieces.size {
    members = bench.group_of(slab)
    if members[0] != slab { continue }
    parcels.push(Parcel {
      slab,
      bounds: Bounds.round(members.flat_map(it => bench.outline(fossil, it))),
    })
  }

  parcels.sort_by(it => -it.bounds.size().y)
  layouts = List.filled_by(30, i => in_rows(parcels, 500.0 + 100.0 * F64(i)))
  best = layouts.min_by(it => max(it.size.x / aspect, it.size.y)) else return
  for i, parcel in parcels {
    bench.slide(parcel.slab, best.centers[i] - parcel.bounds.center())
  }
}

type Layout { centers: List<Point>, size: Point }

// The parcels come tallest first, and each row is centered on x = 0.
fn in_rows(parcels: [Parcel], most_width: F64) -> Layout {
  var centers = List<Point>(), size = point(0.0, 0.0)
  while centers.size < parcels.size {
    first = centers.size
    height = parcels[first].bounds.size().y + spacing
    var width = 0.0
    for parcel in parcels[first..] {
      needed = parcel.bounds.size().x + spacing
      if width > 0.0 and width + needed > most_width { break }
      centers.push(point(width + needed / 2.0, size.y + height / 2.0))
      width += needed
    }

    for i in first..centers.size { centers[i].x -= width / 2.0 }
    size = point(max(size.x, width), size.y + height)
  }

  Layout { centers, size }
}
