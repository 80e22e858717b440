// The figures that the page shows beside the picture.
import ./life/day { Phase }
import ./life/fish { Errand, Fish, Species }
import ./life/floor
import ./life/lagoon { Lagoon }
import ./life/senses
import ./life/shark { Orders }
import ./rules/mood { Mood }

// Grass is in grams, and `room_left` is how many more fish the holes could take.
pub data Report {
  grown: Int,
  standing: Int,
  eaten: Int,
  swimming: Int,
  hiding: Int,
  room_left: Int,
  phase: Phase,
  orders: Orders,
  portrait: Portrait?,
}

pub fn Report.of(lagoon: Lagoon, watched: Fish?) -> Report {
  claim result.grown == result.standing + result.eaten
  claim result.standing == lagoon.grass.cells.sum() and result.eaten == lagoon.grass.eaten
  claim result.room_left >= 0 and result.hiding + result.room_left == lagoon.reef.capacity()

  hiding = lagoon.reef.heads.sum(head => head.guest_count())
  Report {
    grown: lagoon.grass.grown,
    standing: lagoon.grass.standing(),
    eaten: lagoon.grass.eaten,
    swimming: lagoon.swimmers.size,
    hiding,
    room_left: lagoon.reef.capacity() - hiding,
    phase: day.phase_at(lagoon.ticks),
    orders: lagoon.shark.orders,
    portrait: watched.map(subject => Portrait.of(subject, lagoon)),
  }
}

// What's on the mind of the fish that's being watched. Its range and its sprint are in centimeters.
pub data Portrait {
  species: Species,
  doing: Text,
  mood: Mood,
  range: Int,
  sprint: Int?,
  holes_known: Int,
  holes_trusted: Int,
}

fn Portrait.of(subject: Fish, lagoon: Lagoon) -> Portrait {
  // The card shows a sprint home just when there's a clear dash to a trusted hole, and never a
  // range that the fish wouldn't dare.
  spec here = floor.to_spot(subject.body.at)
  claim (result.sprint is none)
    == subject.mind.beliefs.all(belief => not belief.is_refuge_from(here, lagoon.cover.rocks))
  claim (result.holes_trusted == 0) == subject.mind.beliefs.all(belief => not belief.has_room)
  claim if result.sprint is some(sprint) and sprint <= result.range {
    subject.mind.dares(
      senses.patch_at(subject.body.at, lagoon.grass, lagoon.cover),
      lagoon.cover.rocks,
    )
  }

  (at, mind) = (subject.body.at, subject.mind)
  Portrait {
    species: subject.species,
    doing: describe(subject.errand),
    mood: mind.mood,
    range: mind.range_at(senses.patch_at(at, lagoon.grass, lagoon.cover), lagoon.cover.rocks),
    sprint: subject.refuge(lagoon.cover.rocks)
      .map(refuge => floor.to_spot(at).distance_to(refuge.at)),
    holes_known: mind.beliefs.size,
    holes_trusted: mind.beliefs.count(belief => belief.has_room),
  }
}

fn describe(errand: Errand) -> Str {
  match errand {
    :foraging(_) | :chewing => "Grazing"
    :retreating(_) => "Keeping close to home"
    :searching(_) => "Looking for a refuge"
    :dashing(_) => "Dashing for a hole"
    :stranded(_) => "Fleeing, with nowhere to hide"
    :hiding => "Hiding"
    :leaving(_) => "Leaving the lagoon"
  }
}
