// The fear map. It's surveyed by the same rules that the fish choose by, and has no effect on them.
import shading { Vec2, vec2 }
import ./life/floor
import ./life/lagoon { Lagoon }
import ./life/senses
import ./rules/mind { Mind, exposure_at }
import ./rules/mood { Mood, Reach }

pub const columns = 96
pub const rows = 60

// Strain is the sprint home as a share of a fish's range, so it's 1 at the brink of what it dares.
// This much stands for all that's far beyond.
pub const worst_strain: F32 = 2.6

// One frame surveys only one place in this many, and what's shown eases toward what was found.
const frames_per_survey = 13

const ordinary_mood = Mood { hunger: 500 }

pub type Chart { pub readonly strains: List<F32>, found: List<F32>, frames: Size = 0 }

// The gold line is drawn where the strain is 1, so that has to be the edge of what the fish dares.
spec fn is_true_to(mind: Mind, strain: F32, at: Vec2, lagoon: Lagoon) -> Bool {
  (strain <= 1) == mind.dares(senses.patch_at(at, lagoon.grass, lagoon.cover), lagoon.cover.rocks)
}

// The map is of the subject's own fears. With no subject, it's for a calm, fairly hungry fish that
// trusts every hole in sight.
pub fn Chart.new(lagoon: Lagoon, subject: Mind?) -> Chart {
  claim result.strains.size == columns * rows
  claim if subject is some(mind) {
    every cell, strain in result.strains { is_true_to(mind, strain, center_of(cell), lagoon) }
  }

  found = List.filled_by(columns * rows, cell => strain_at(center_of(cell), lagoon, subject))
  Chart { strains: found, found }
}

pub fn Chart.update(edit self, lagoon: Lagoon, subject: Mind?) {
  // Each place is either left as it was, or surveyed afresh for this subject.
  claim if subject is some(mind) {
    every cell, strain in @found {
      identical(strain, (old @found)[cell]) or is_true_to(mind, strain, center_of(cell), lagoon)
    }
  }

  @frames += 1
  for cell in @frames % frames_per_survey..@found.size by frames_per_survey {
    @found[cell] = strain_at(center_of(cell), lagoon, subject)
  }

  for cell, edit strain in @strains { strain += (@found[cell] - strain) * 0.1 }
}

fn center_of(cell: Int) -> Vec2 {
  (vec2(F32(cell % columns), F32(cell / columns)) + 0.5) * (floor.size / vec2(columns, rows))
}

fn strain_at(at: Vec2, lagoon: Lagoon, subject: Mind?) -> F32 {
  claim if subject is some(mind) { is_true_to(mind, result, at, lagoon) }

  if subject is some(mind) { return strain_of(mind, at, lagoon) }
  strain_of(
    Mind { mood: ordinary_mood, beliefs: senses.first_impressions(at, lagoon.reef) },
    at,
    lagoon,
  )
}

fn strain_of(mind: Mind, at: Vec2, lagoon: Lagoon) -> F32 {
  claim is_true_to(mind, result, at, lagoon)

  exposure =
    exposure_at(mind.beliefs, floor.to_spot(at), lagoon.cover.rocks) else return worst_strain
  share_of(
    exposure,
    mind.range_at(senses.patch_at(at, lagoon.grass, lagoon.cover), lagoon.cover.rocks),
  )
}

fn share_of(exposure: Size, range: Reach) -> F32 {
  claim (result <= 1) == (exposure <= range)

  if range == 0 {
    return if exposure == 0 { 0 } else { worst_strain }
  }

  // The prover follows the rounding of a small exposure by itself, but not of a huge one.
  prove if exposure > range * 3 { F32(exposure) / F32(range) > 1.001 }
  min(F32(exposure) / F32(range), worst_strain)
}
