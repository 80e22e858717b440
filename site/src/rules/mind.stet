// What a fish believes about the holes around it, and how it chooses where to graze. Nothing here
// can see the real holes, so a fish can only act on its beliefs, which may be out of date.
import ./mood { Level, Mood, utmost }

// A place on the sea floor, in centimeters.
pub data Spot { x: Int, y: Int }

pub fn Spot.distance_to(self, other: Spot) -> Size {
  (across, down) = (F64(@x) - F64(other.x), F64(@y) - F64(other.y))
  (across * across + down * down).sqrt().to_int_clamped(0, 1_000_000)
}

// Which coral head a hole is in, and which of that head's holes it is.
pub data HoleId { head: Int, slot: Int }

pub data Belief { hole: HoleId, at: Spot, has_room: Bool }

// A place to graze: how much of a mouthful it offers, and how well a hunter could hide near it.
pub data Patch { at: Spot, mouthful: Level, lurking: Level }

pub data Mind { mood: Mood, beliefs: List<Belief> = [] }

spec fn trusted(beliefs: [Belief]) -> [Belief] { beliefs.filter(belief => belief.has_room) }

// Of two that are as near as each other, this is the earlier.
spec fn nearest_of(holes: [Belief], from: Spot) -> Belief? {
  last = holes.last() else return none
  earlier = nearest_of(holes[..holes.size - 1], from) else return last
  if from.distance_to(last.at) < from.distance_to(earlier.at) { last } else { earlier }
}

// The nearest hole that the fish believes has room. A hole that it believes is full doesn't count.
pub fn refuge_from(beliefs: [Belief], from: Spot) -> Belief? {
  claim result == nearest_of(trusted(beliefs), from)
  claim (result is none) == beliefs.all(belief => not belief.has_room)
  claim if result is some(refuge) {
    refuge.has_room and beliefs.has(refuge) and every other in beliefs {
      not other.has_room or from.distance_to(refuge.at) <= from.distance_to(other.at)
    }
  }

  var nearest: Belief? = none, shortest = 0
  for seen, belief in beliefs {
    invariant nearest == nearest_of(trusted(beliefs[..seen]), from)
    invariant if nearest is some(refuge) {
      refuge.has_room
        and beliefs.has(refuge)
        and shortest == from.distance_to(refuge.at)
        and beliefs[..seen].all(
          other => not other.has_room or shortest <= from.distance_to(other.at)
        )
    }

    if not belief.has_room { continue }
    sprint = from.distance_to(belief.at)
    if nearest is none or sprint < shortest { (nearest, shortest) = (some(belief), sprint) }
  }

  nearest
}

// How long the sprint home from here feels, or none if there's nowhere to go. A hunter can't cut
// off two opposite ways home at once, so on the line between two refuges it feels shorter than it
// is. That's what opens corridors between halos.
pub fn exposure_at(beliefs: [Belief], at: Spot) -> Size? {
  claim match refuge_from(beliefs, at) {
    some(refuge) => result is some(felt)
      and at.distance_to(refuge.at) * 3 / 5 <= felt <= at.distance_to(refuge.at)
    none => result is none
  }

  // It feels shorter only by the best corridor to a second hole that the fish believes has room.
  claim if refuge_from(beliefs, at) is some(refuge) and result is some(felt) {
    ways_home = trusted(beliefs).map(other => along_corridor(at, refuge.at, other.at))
    ways_home.all(way => felt <= way) and (felt == at.distance_to(refuge.at) or ways_home.has(felt))
  }

  refuge = try refuge_from(beliefs, at)
  sprint = at.distance_to(refuge.at)
  var felt: Size = sprint
  for other in beliefs {
    if not other.has_room { continue }
    both_ways = sprint + at.distance_to(other.at)
    detour = max(both_ways - refuge.at.distance_to(other.at), 0)
    felt = min(felt, both_ways * 3 / 10 + detour * 4)
  }

  felt
}

// How long the sprint from a place would feel, with a refuge at each of these ends.
spec fn along_corridor(at: Spot, near: Spot, far: Spot) -> Int {
  both_ways = at.distance_to(near) + at.distance_to(far)
  both_ways * 3 / 10 + max(both_ways - near.distance_to(far), 0) * 4
}

// What a patch is worth to this fish, or none if it doesn't dare to go there. A mouthful counts for
// more when it's hungry, and the risk counts for more as the patch nears the end of its range.
pub fn Mind.worth(self, patch: Patch) -> Int? {
  exposure = try exposure_at(@beliefs, patch.at)
  range = @mood.range(patch.lurking)
  if exposure > range { return none }
  patch.mouthful * (@mood.hunger + 400) / utmost - 110 * exposure / range
}

pub fn Mind.dares(self, patch: Patch) -> Bool { @worth(patch) is not none }

// The patch that's worth the most, of those that the fish dares to graze.
pub fn Mind.choose(self, patches: [Patch]) -> Patch? {
  claim (result is none) == patches.all(patch => not @dares(patch))
  claim if result is some(chosen) {
    patches.has(chosen)
      and @worth(chosen) is some(most)
      and every other in patches { (@worth(other) else most) <= most }
  }

  var best: Patch? = none, best_worth = 0
  for seen, patch in patches {
    invariant best is not none or patches[..seen].all(other => not @dares(other))
    invariant if best is some(chosen) {
      patches.has(chosen)
        and @worth(chosen) == best_worth
        and patches[..seen].all(other => (@worth(other) else best_worth) <= best_worth)
    }

    worth = @worth(patch) else continue
    if best is none or worth > best_worth { (best, best_worth) = (some(patch), worth) }
  }

  best
}

// Wherever a fish dares to graze, it believes that there's room in a hole that's at most about two
// thirds farther than its range. Only a corridor stretches it that far.
pub proof fn never_strays_from_refuge(mind: Mind, patch: Patch) {
  claim if mind.dares(patch) {
    any belief in mind.beliefs {
      belief.has_room and patch.at.distance_to(belief.at) * 3 / 5 <= mind.mood.range(patch.lurking)
    }
  }
}

// It isn't needlessly timid either.
pub proof fn dares_all_within_range(mind: Mind, patch: Patch, belief: Belief) {
  claim if mind.beliefs.has(belief)
      and belief.has_room
      and patch.at.distance_to(belief.at) <= mind.mood.range(patch.lurking) {
    mind.dares(patch)
  }
}

// At equal hunger, a scare never opens up a patch that the fish wouldn't have dared without it.
pub proof fn scare_opens_no_patch(calmer: Mind, warier: Mind, patch: Patch) {
  claim if warier.beliefs == calmer.beliefs
      and warier.mood.hunger == calmer.mood.hunger
      and warier.mood.scare >= calmer.mood.scare
      and warier.dares(patch) {
    calmer.dares(patch)
  }
}

// A hole that a fish believes is full counts for nothing, even as the far end of a corridor. The
// fish weighs every patch just as it would if it had never seen that hole.
pub proof fn full_holes_count_for_nothing(mind: Mind, unaware: Mind, patch: Patch) {
  claim if unaware.mood == mind.mood and unaware.beliefs == trusted(mind.beliefs) {
    unaware.worth(patch) == mind.worth(patch)
  }

  if unaware.beliefs == trusted(mind.beliefs) {
    // Leaving out the full holes a second time changes nothing, so both have the same refuge.
    prove trusted(unaware.beliefs) == unaware.beliefs
  }
}

// Beyond its range, a fish dares only what lies between two refuges. Going from one to the other by
// way of the patch is at most a nineteenth farther than going straight.
pub proof fn only_a_corridor_stretches_range(mind: Mind, patch: Patch) {
  claim if mind.dares(patch)
      and refuge_from(mind.beliefs, patch.at) is some(near)
      and patch.at.distance_to(near.at) > mind.mood.range(patch.lurking) {
    any far in mind.beliefs {
      far.has_room
        and (patch.at.distance_to(near.at) + patch.at.distance_to(far.at)) * 19
          <= near.at.distance_to(far.at) * 20
    }
  }
}
