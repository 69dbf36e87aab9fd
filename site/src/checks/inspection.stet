// Checks a fossil against its outlines. The tests use it on some finds, and slow/every_find.stet on
// them all.
import math
import ../rules/badges
import ../rules/camera { Camera }
import ../rules/fossil { Fossil }
import ../rules/labels { Label }
import ../rules/outlines { encloses, gap_to_edge }
import ../rules/plane { distance }
import ../rules/unpacking

// An outline cuts the finest corners of its cracks, by less than this.
const corner_cut = 2.0

pub fn are_shells_on_slabs(fossil: Fossil) -> Bool {
  fossil.slabs.all(slab => slab.shells().all(it => {
    encloses(slab.outline, it.center) and gap_to_edge(slab.outline, it.center) > it.radius
  }))
}

pub fn are_shells_clear(fossil: Fossil) -> Bool {
  shells = fossil.slabs.flat_map(slab => slab.shells())
  sections = fossil.bones.flat_map(it => it.bone.sections)
  shells.all(
    shell => sections.all(it => distance(it.center, shell.center) > it.radius + shell.radius)
  )
}

pub fn are_bones_on_slabs(fossil: Fossil) -> Bool {
  for it in fossil.bones {
    for fragment in it.fragments {
      outline = fossil.slabs[fragment.slab].outline
      for step in fragment.from..fragment.to {
        spot = it.bone.middle_of_step(step)
        if not (encloses(outline, spot) or gap_to_edge(outline, spot) < corner_cut) { return false }
      }
    }
  }

  true
}

// A step is about 3 mm of bone. The barest slab of any find has 16.
pub fn has_bone_on_every_slab(fossil: Fossil) -> Bool {
  var steps = List.filled(fossil.slabs.size, 0)
  for it in fossil.bones {
    for fragment in it.fragments { steps[fragment.slab] += fragment.to - fragment.from }
  }

  steps.all(count => count >= 16)
}

// Bone Bed has two bare slabs, and no other quarry has any.
pub fn are_bare_slabs_bare(fossil: Fossil) -> Bool {
  bare = fossil.slabs.filter(it => it.shells().is_empty())
  bare.size == (if fossil.find.quarry == :bed { 2 } else { 0 }) and bare.all(it => {
    encloses(it.outline, it.pivot()) and gap_to_edge(it.outline, it.pivot()) > 38.0
  })
}

pub fn are_clue_bones_placed(fossil: Fossil) -> Bool {
  bare = fossil.slabs.filter(it => it.shells().is_empty())
  bare.all(
    slab => 2 <= slab.clue_bones().size <= 3 and slab.clue_bones().all(clue => {
      (own, twin) = (fossil.bone(clue).bone.sections, fossil.bone(clue.twin()).bone.sections)
      own.all(it => encloses(slab.outline, it.center))
        and twin.all(it => not bare.any(other => encloses(other.outline, it.center)))
    })
  )
}

// Round slabs move the end of each fragment by at most 2.87% of its length. So a twin on them is
// within 3% of its true length, as long as its fragments are nearly in line.
pub fn are_twins_nearly_true(fossil: Fossil) -> Bool {
  fossil.slabs.flat_map(slab => slab.clue_bones()).all(clue => {
    (own, twin) = (fossil.bone(clue).bone, fossil.bone(clue.twin()))
    length = distance(own.start(), own.end())
    distance(twin.bone.start(), twin.bone.end()).is_near(length, 1e-9)
      and math.sum(twin.fragments.map(it => twin.span(it).length())) <= 1.01 * length
  })
}

// As a fossil arrives on a phone, each slab's number shows, in type of 7 pixels or more.
pub fn are_numbers_readable(fossil: Fossil) -> Bool {
  bench = unpacking.unpack(fossil, unpacking.tall_aspect)
  camera = Camera.showing(bench.bounds(fossil), plane.point(360.0, 350.0))
  List
    .filled_by(
      fossil.slabs.size,
      slab => badges.badge_for(Label(fossil, slab), fossil, bench, camera, none),
    )
    .all(badge => badge is some(it) and 1.5 * it.radius >= 7.0)
}
