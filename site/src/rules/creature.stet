// The living animal, built bone by bone from the fossil as the player has stretched it.
import ./bone { Part, Side }
import ./fossil { Fossil }
import ./plane { Matrix, Point, distance, point }
import ./skull
import ./species { Species }
import ./strain { Strain }
import ./verdict { restored }

// Each list has a limb's joints, from the body outward.
pub data Half { wing: List<Point>, leg: List<Point> }

// It's seen from above, with its head up and its shoulders at the origin.
pub data Creature {
  species: Species,
  left: Half,
  right: Half,
  pelvis: Point,
  neck: List<Point>,
  tail: List<Point>,
  // Takes a place in the skull, as so many skull lengths forward and up, to an offset from its
  // hinge.
  skull: Matrix,
}

pub fn Creature.new(fossil: Fossil, strains: [Strain]) -> Creature {
  origin = point(0.0, 0.0)
  pelvis = span(fossil, strains, :backbone)
  Creature {
    species: fossil.species,
    left: half(fossil, strains, :left, pelvis),
    right: half(fossil, strains, :right, pelvis),
    pelvis,
    neck: joints(fossil, strains, [:neck], :middle, origin),
    tail: joints(fossil, strains, [:tail], :middle, pelvis),
    skull: Matrix {
      x: span(fossil, strains, :palate),
      y: span(fossil, strains, :skull_back) / skull.back_height,
    },
  }
}

// The animal as it really was.
pub fn Creature.original(fossil: Fossil) -> Creature {
  Creature(fossil, fossil.slabs.map(_ => Strain {}))
}

fn half(fossil: Fossil, strains: [Strain], side: Side, pelvis: Point) -> Half {
  wing_parts = [Part.shoulder, Part.upper_arm, Part.forearm, Part.hand, Part.wing_finger]
  Half {
    wing: joints(fossil, strains, wing_parts, side, point(0.0, 0.0)),
    leg: joints(fossil, strains, [:hip, :thigh, :shin, :foot], side, pelvis),
  }
}

fn joints(
  fossil: Fossil,
  strains: [Strain],
  parts: [Part],
  side: Side,
  root: Point,
) -> List<Point> {
  var joints: List<Point> = [root]
  for it in fossil.bones {
    if it.bone.side == side and parts.has(it.bone.part) {
      joints.push(end_of(joints) + restored(it, strains))
    }
  }

  joints
}

fn span(fossil: Fossil, strains: [Strain], part: Part) -> Point {
  end_of(joints(fossil, strains, [part], :middle, point(0.0, 0.0)))
}

pub fn end_of(limb: [Point]) -> Point { limb[limb.size - 1] }

// From the backbone out along the bones to the tip.
pub fn Half.wing_length(self) -> F64 {
  var length = 0.0
  for i in 1..@wing.size { length += distance(@wing[i - 1], @wing[i]) }

  length
}

// How much longer the right wing is than the left, as a share of their average.
pub fn Creature.imbalance(self) -> F64 {
  (left, right) = (@left.wing_length(), @right.wing_length())
  2.0 * (right - left) / (right + left)
}

pub fn Creature.wingspan(self) -> F64 { distance(end_of(@left.wing), end_of(@right.wing)) }
