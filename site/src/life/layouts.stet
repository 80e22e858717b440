// Arrangements of coral heads and rock to start from.
import math { tau }
import shading { Vec2, direction, vec2 }
import ./reef { Stage }

pub table Layout | title: Str {
  patch_reefs    | "Patch reefs"
  necklace       | "Necklace"
  lattice        | "Lattice"
  serpent        | "Serpent"
  rock_garden    | "Rock garden"
  open_meadow    | "Open meadow"
}

pub data Planting { at: Vec2, stage: Stage }

pub fn Layout.plantings(self) -> List<Planting> {
  match self {
    :patch_reefs => patch_reefs
    :necklace => necklace()
    :lattice => lattice()
    :serpent => serpent()
    :rock_garden => garden_heads()
    :open_meadow => []
  }
}

// The middles of the boulders in each piece of rock.
pub fn Layout.rocks(self) -> List<List<Vec2>> {
  if self == :rock_garden { garden_rocks() } else { [] }
}

// It has some of everything: lone halos, merged ones, corridors, and one that the channel stunts.
const patch_reefs: List<Planting> = [
  Planting { at: vec2(11, 16.5), stage: :medium },
  Planting { at: vec2(24.5, 9), stage: :large },
  Planting { at: vec2(35.5, 11), stage: :medium },
  Planting { at: vec2(22, 28), stage: :large },
  Planting { at: vec2(36, 25), stage: :medium },
  Planting { at: vec2(40.5, 29), stage: :small },
  Planting { at: vec2(50.5, 27.5), stage: :small },
  Planting { at: vec2(56, 13), stage: :medium },
]

// Beads that are strung together by corridors, round one that's too far off to join them.
fn necklace() -> List<Planting> {
  center = vec2(27.5, 19)
  beads = List.filled_by(9, k => {
    Planting {
      at: center + direction(F32(k) * tau / 9 + tau / 4) * vec2(15.5, 12.8),
      stage: :small,
    }
  })

  beads + [Planting { at: center, stage: :small }]
}

// The corridors of a lattice leave islands of grass between them.
fn lattice() -> List<Planting> {
  List.filled_by(18, k => {
    (column, row) = (k % 6, k / 6)
    Planting { at: vec2(5.5 + F32(column) * 10.6, 9.4 + F32(row) * 10.6), stage: :small }
  })
}

// Each head is within reach of only the next, so their halos join into one winding road.
fn serpent() -> List<Planting> {
  places = [
    vec2(6, 19), vec2(10, 11), vec2(18.5, 8.5), vec2(23, 16.5), vec2(22.5, 25), vec2(29, 31.5),
    vec2(37, 28), vec2(37.5, 19), vec2(38, 10),
  ]
  places.map(at => Planting { at, stage: :small })
}

// The rock garden has a star between five boulders, a crescent round a curved ridge, and a square
// in a pen.
const star = vec2(31, 9)
const crescent = vec2(17, 18.5)
const square = vec2(36.5, 26.5)

fn garden_heads() -> List<Planting> {
  places = arc(crescent, 7.3, 5, 3.7) + List.filled_by(4, k => square + turned(vec2(2, 2), k))
  places.map(at => Planting { at, stage: :small }) + [Planting { at: star, stage: :large }]
}

fn garden_rocks() -> List<List<Vec2>> {
  pen = List.filled_by(56, k => square + turned(vec2(F32(k % 14) - 7, 7), k / 14))
  var pieces: List<List<Vec2>> = [pen, arc(crescent + vec2(3, 0), 6, 17, 1)]
  for k in 0..5 {
    pieces.push([star + direction(F32(k) * tau / 5 + tau / 4) * 4.7])
  }

  pieces
}

// Places that are `step` apart, round the left side of a circle.
fn arc(center: Vec2, radius: F32, count: Size, step: F32) -> List<Vec2> {
  List.filled_by(count, k => center - direction(F32(k - count / 2) * step / radius) * radius)
}

fn turned(way: Vec2, quarters: Int) -> Vec2 { way.rotate(direction(F32(quarters) * tau / 4)) }
