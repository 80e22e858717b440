// What a fish believes about the holes around it, and how it chooses where to graze. Nothing here
// can see the real holes, so a fish can only act on its beliefs, which may be out of date.
import ./mood { Level, Mood, Reach, beside_rock, terror_halves_range, utmost }
import ./rock { Rocks }
import ./spots { Spot }

// Which coral head a hole is in, and which of that head's holes it is.
pub data HoleId { head: Int, slot: Int }

pub data Belief { hole: HoleId, at: Spot, has_room: Bool }

// A hole is a refuge if the fish believes that it has room, and the straight dash to it is clear.
pub fn Belief.is_refuge_from(self, from: Spot, rocks: Rocks) -> Bool {
  @has_room and rocks.is_clear(from, @at)
}

// A place to graze: how much of a mouthful it offers, and how well a hunter could hide near it.
pub data Patch { at: Spot, mouthful: Level, lurking: Level }

pub data Mind { mood: Mood, beliefs: List<Belief> = [] }

spec fn trusted(beliefs: [Belief]) -> [Belief] { beliefs.filter(belief => belief.has_room) }

// Of two that are as near as each other, this is the earlier.
spec fn nearest_of(holes: [Belief], from: Spot) -> Belief? {
  last = holes.last() else return none
  earlier = nearest_of(holes[..holes.size - 1], from) else return last
  if from.distance_to(last.at) < from.distance_to(earlier.at) { last } else { earlier }
}

// The nearest hole that the fish believes has room. A hole that it believes is full doesn't count.
fn nearest_trusted(beliefs: [Belief], from: Spot) -> Belief? {
  claim result == nearest_of(trusted(beliefs), from)
  claim (result is none) == beliefs.all(belief => not belief.has_room)
  claim if result is some(refuge) {
    refuge.has_room and beliefs.has(refuge) and every other in beliefs {
      not other.has_room or from.distance_to(refuge.at) <= from.distance_to(other.at)
    }
  }

  var nearest: Belief? = none, shortest = 0
  for seen, belief in beliefs {
    invariant nearest == nearest_of(trusted(beliefs[..seen]), from)
    invariant if nearest is some(refuge) {
      refuge.has_room
        and beliefs.has(refuge)
        and shortest == from.distance_to(refuge.at)
        and beliefs[..seen].all(
          other => not other.has_room or shortest <= from.distance_to(other.at)
        )
    }

    if not belief.has_room { continue }
    sprint = from.distance_to(belief.at)
    if nearest is none or sprint < shortest { (nearest, shortest) = (some(belief), sprint) }
  }

  nearest
}

// The nearest hole that's a refuge from here.
pub fn refuge_from(beliefs: [Belief], from: Spot, rocks: Rocks) -> Belief? {
  claim (result is none) == beliefs.all(belief => not belief.is_refuge_from(from, rocks))
  claim if result is some(refuge) {
    refuge.is_refuge_from(from, rocks) and beliefs.has(refuge) and every other in beliefs {
      not other.is_refuge_from(from, rocks)
        or from.distance_to(refuge.at) <= from.distance_to(other.at)
    }
  }

  claim if nearest_of(trusted(beliefs), from) is some(first) and rocks.is_clear(from, first.at) {
    result == first
  }

  // The nearest hole is usually clear, which saves trying the dash to each of the others.
  nearest = try nearest_trusted(beliefs, from)
  if rocks.is_clear(from, nearest.at) { return nearest }
  nearest_trusted(beliefs.filter(belief => belief.is_refuge_from(from, rocks)), from)
}

// How long the sprint home from here feels, or none if there's nowhere to go. A hunter can't cut
// off two opposite ways home at once, so on the line between two refuges it feels shorter than it
// is. That's what opens corridors between halos.
pub fn exposure_at(beliefs: [Belief], at: Spot, rocks: Rocks) -> Size? {
  claim match refuge_from(beliefs, at, rocks) {
    some(refuge) => result is some(felt)
      and at.distance_to(refuge.at) * 3 / 5 <= felt <= at.distance_to(refuge.at)
    none => result is none
  }

  // It feels shorter only by the best corridor from the nearest hole to a second refuge.
  claim if nearest_trusted(beliefs, at) is some(near) and result is some(felt) {
    if rocks.is_clear(at, near.at) {
      is_best_way(felt, at, near.at, beliefs, rocks)
    } else {
      refuge_from(beliefs, at, rocks) is some(refuge) and felt == at.distance_to(refuge.at)
    }
  }

  // If a corridor could start from the next nearest hole, then hiding the nearest behind a boulder
  // could open ground that the fish didn't dare before.
  near = try nearest_trusted(beliefs, at)
  if not rocks.is_clear(at, near.at) {
    return refuge_from(beliefs, at, rocks).map(refuge => at.distance_to(refuge.at))
  }

  sprint = at.distance_to(near.at)
  var felt: Size = sprint
  for other in beliefs {
    if not other.has_room { continue }
    both_ways = sprint + at.distance_to(other.at)
    detour = max(both_ways - near.at.distance_to(other.at), 0)
    way = both_ways * 3 / 10 + detour * 4
    if way < felt and rocks.is_clear(at, other.at) { felt = way }
  }

  felt
}

// Whether `felt` is the least of the sprint to `near`, and the corridors from there to each refuge.
spec fn is_best_way(felt: Int, at: Spot, near: Spot, beliefs: [Belief], rocks: Rocks) -> Bool {
  beliefs.all(far => not far.is_refuge_from(at, rocks) or felt <= along_corridor(at, near, far.at))
    and (felt == at.distance_to(near)
      or beliefs.any(
        far => far.is_refuge_from(at, rocks) and felt == along_corridor(at, near, far.at)
      ))
}

// How long the sprint from a place would feel, with a refuge at each of these ends.
spec fn along_corridor(at: Spot, near: Spot, far: Spot) -> Int {
  both_ways = at.distance_to(near) + at.distance_to(far)
  both_ways * 3 / 10 + max(both_ways - near.distance_to(far), 0) * 4
}

// The longest sprint home that this fish will risk from a patch.
pub fn Mind.range_at(self, patch: Patch, rocks: Rocks) -> Reach {
  claim result <= @mood.range(patch.lurking)
  claim if rocks.lurking_at(patch.at) == 0 { result == @mood.range(patch.lurking) }

  range = @mood.range(patch.lurking)
  if rocks.is_empty() { range } else { beside_rock(range, rocks.lurking_at(patch.at)) }
}

// What a patch is worth to this fish, or none if it doesn't dare to go there. A mouthful counts for
// more when it's hungry, and the risk counts for more as the patch nears the end of its range.
pub fn Mind.worth(self, patch: Patch, rocks: Rocks) -> Int? {
  exposure = try exposure_at(@beliefs, patch.at, rocks)
  range = @range_at(patch, rocks)
  if exposure > range { return none }
  patch.mouthful * (@mood.hunger + 400) / utmost - 110 * exposure / max(range, 1)
}

pub fn Mind.dares(self, patch: Patch, rocks: Rocks) -> Bool { @worth(patch, rocks) is not none }

// The patch that's worth the most, of those that the fish dares to graze.
pub fn Mind.choose(self, patches: [Patch], rocks: Rocks) -> Patch? {
  claim (result is none) == patches.all(patch => not @dares(patch, rocks))
  claim if result is some(chosen) {
    patches.has(chosen)
      and @worth(chosen, rocks) is some(most)
      and every other in patches { (@worth(other, rocks) else most) <= most }
  }

  var best: Patch? = none, best_worth = 0
  for seen, patch in patches {
    invariant best is not none or patches[..seen].all(other => not @dares(other, rocks))
    invariant if best is some(chosen) {
      patches.has(chosen)
        and @worth(chosen, rocks) == best_worth
        and patches[..seen].all(other => (@worth(other, rocks) else best_worth) <= best_worth)
    }

    worth = @worth(patch, rocks) else continue
    if best is none or worth > best_worth { (best, best_worth) = (some(patch), worth) }
  }

  best
}

// Wherever a fish dares to graze, it has a clear dash to a hole that it believes has room, and
// that's at most about two thirds farther than its range. Only a corridor stretches it that far.
pub proof fn never_strays_from_refuge(mind: Mind, patch: Patch, rocks: Rocks) {
  claim if mind.dares(patch, rocks) {
    any belief in mind.beliefs {
      belief.is_refuge_from(patch.at, rocks)
        and patch.at.distance_to(belief.at) * 3 / 5 <= mind.range_at(patch, rocks)
    }
  }
}

// It isn't needlessly timid either.
pub proof fn dares_all_within_range(mind: Mind, patch: Patch, belief: Belief, rocks: Rocks) {
  claim if mind.beliefs.has(belief)
      and belief.is_refuge_from(patch.at, rocks)
      and patch.at.distance_to(belief.at) <= mind.range_at(patch, rocks) {
    mind.dares(patch, rocks)
  }
}

// The worst scare at least halves a range, however near to rock the patch is.
pub proof fn terror_halves_range_by_rock(calm: Mind, scared: Mind, patch: Patch, rocks: Rocks) {
  claim if calm.mood.scare == 0
      and scared.mood == Mood { hunger: calm.mood.hunger, scare: utmost } {
    scared.range_at(patch, rocks) * 2 <= calm.range_at(patch, rocks)
  }

  terror_halves_range(calm.mood.hunger, patch.lurking)
}

// With the same beliefs, a fish whose mood gives it the longer range dares all that the other does.
pub proof fn longer_range_closes_no_patch(timid: Mind, bold: Mind, patch: Patch, rocks: Rocks) {
  claim if bold.beliefs == timid.beliefs
      and bold.mood.range(patch.lurking) >= timid.mood.range(patch.lurking)
      and timid.dares(patch, rocks) {
    bold.dares(patch, rocks)
  }
}

// At equal hunger, a scare never opens up a patch that the fish wouldn't have dared without it.
pub proof fn scare_opens_no_patch(calmer: Mind, warier: Mind, patch: Patch, rocks: Rocks) {
  claim if warier.beliefs == calmer.beliefs
      and warier.mood.hunger == calmer.mood.hunger
      and warier.mood.scare >= calmer.mood.scare
      and warier.dares(patch, rocks) {
    calmer.dares(patch, rocks)
  }

  longer_range_closes_no_patch(warier, calmer, patch, rocks)
}

// All else being equal, setting rock never opens up a patch that the fish didn't dare before.
pub proof fn rock_opens_no_patch(mind: Mind, patch: Patch, fewer: Rocks, more: Rocks) {
  claim if more.includes(fewer) and mind.dares(patch, more) { mind.dares(patch, fewer) }

  if more.includes(fewer) {
    rock_shortens_no_sprint(mind.beliefs, patch.at, fewer, more)
    prove fewer.lurking_at(patch.at) <= more.lurking_at(patch.at)
    prove mind.range_at(patch, more) <= mind.range_at(patch, fewer)
  }
}

proof fn rock_shortens_no_sprint(beliefs: [Belief], at: Spot, fewer: Rocks, more: Rocks) {
  require more.includes(fewer)
  claim if exposure_at(beliefs, at, more) is some(after) {
    exposure_at(beliefs, at, fewer) is some(before) and before <= after
  }

  prove every hole in beliefs {
    not more.is_clear(at, hole.at) or fewer.is_clear(at, hole.at)
  }
}

// A hole that a fish believes is full counts for nothing, even as the far end of a corridor. The
// fish weighs every patch just as it would if it had never seen that hole.
pub proof fn full_holes_count_for_nothing(mind: Mind, unaware: Mind, patch: Patch, rocks: Rocks) {
  claim if unaware.mood == mind.mood and unaware.beliefs == trusted(mind.beliefs) {
    unaware.worth(patch, rocks) == mind.worth(patch, rocks)
  }

  if unaware.beliefs == trusted(mind.beliefs) {
    // Leaving out the full holes a second time changes nothing, so both have the same refuge.
    prove trusted(unaware.beliefs) == unaware.beliefs
    prove nearest_trusted(unaware.beliefs, patch.at) == nearest_trusted(mind.beliefs, patch.at)
    prove every hole in mind.beliefs { not hole.has_room or unaware.beliefs.has(hole) }
    prove every hole in unaware.beliefs { mind.beliefs.has(hole) }
    prove exposure_at(unaware.beliefs, patch.at, rocks)
      == exposure_at(mind.beliefs, patch.at, rocks)
  }
}

// Beyond its range, a fish dares only what lies between two refuges. Going from one to the other by
// way of the patch is at most a nineteenth farther than going straight.
pub proof fn only_a_corridor_stretches_range(mind: Mind, patch: Patch, rocks: Rocks) {
  claim if mind.dares(patch, rocks)
      and refuge_from(mind.beliefs, patch.at, rocks) is some(near)
      and patch.at.distance_to(near.at) > mind.range_at(patch, rocks) {
    any far in mind.beliefs {
      far.is_refuge_from(patch.at, rocks)
        and (patch.at.distance_to(near.at) + patch.at.distance_to(far.at)) * 19
          <= near.at.distance_to(far.at) * 20
    }
  }
}
