// How what a fish sees becomes what it believes.
import random { Rng }
import shading { Vec2 }
import ../rules/mind { Belief }
import ./floor
import ./reef { Reef }

// A fish sees a coral head from far away, but has to be close to see into a hole.
pub const sight: F32 = 10
const peering_distance: F32 = 1.2

// The chance, at each look, that a fish decides that a full hole has probably emptied by now.
const hope = 0.12

// The beliefs that a fish holds after a look round. It forgets the heads that are out of sight, and
// takes it on trust that a hole which it hasn't looked into has room.
pub fn look_around(at: Vec2, before: [Belief], reef: Reef, edit rng: Rng) -> List<Belief> {
  seen_full = before.filter(belief => not belief.has_room)
  var beliefs = List<Belief>()
  for head in reef.heads {
    if (head.at - at).length_squared() > sight * sight { continue }
    for slot in 0..head.holes.size {
      truth = head.truth(slot)
      has_room = if (floor.from_spot(truth.at) - at).length() < peering_distance {
        truth.has_room
      } else {
        not seen_full.any(belief => belief.hole == truth.hole) or rng.chance(hope)
      }

      beliefs.push(Belief { ..truth, has_room })
    }
  }

  beliefs
}
