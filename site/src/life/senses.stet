// What a fish makes of what it sees: holes, grass and danger.
import random { Rng }
import shading { Vec2, direction }
import ../rules/meadow { Meadow }
import ../rules/mind { Belief, HoleId, Patch }
import ../rules/mood { Level, utmost }
import ../rules/rock { Rocks }
import ./body { Body }
import ./cover { Cover, to_level }
import ./floor
import ./pasture
import ./reef { Reef }
import ./solid

// A fish sees a coral head from far away, but has to be close to see into a hole.
pub const sight: F32 = 12
const peering_distance: F32 = 1.2

// The chance, at each look, that a fish decides that a full hole has probably emptied by now.
const hope = 0.12

// The holes in sight, as a newcomer sees them. It takes it on trust that each has room.
pub fn first_impressions(at: Vec2, reef: Reef) -> List<Belief> {
  var beliefs = List<Belief>()
  for head in reef.heads {
    if (head.at - at).length_squared() > sight * sight { continue }
    for slot in 0..head.holes.size {
      hole = HoleId { head: head.id, slot }
      beliefs.push(Belief { hole, at: floor.to_spot(head.mouth(slot)), has_room: true })
    }
  }

  beliefs
}

// The beliefs that a fish holds after a look round. It forgets the heads that are out of sight,
// learns the truth about the holes that it's close to, and for a while remembers those that were
// full.
pub fn look_around(at: Vec2, before: [Belief], reef: Reef, edit rng: Rng) -> List<Belief> {
  seen_full = before.filter(belief => not belief.has_room)
  var beliefs = first_impressions(at, reef)
  for edit belief in beliefs {
    if (floor.from_spot(belief.at) - at).length() < peering_distance {
      belief.has_room = reef.has_room(belief.hole)
    } else if seen_full.any(full => full.hole == belief.hole) {
      belief.has_room = rng.chance(hope)
    }
  }

  beliefs
}

// How far away each of the patches that a fish considers may be. Most are just ahead of it.
const reaches: [F32; 8] = [0.7, 0.9, 1.2, 1.5, 1.8, 2.4, 3.5, 6]

// It can't see a patch that's behind rock, so it never sets off for one.
pub fn patches_in_view(body: Body, grass: Meadow, cover: Cover, edit rng: Rng) -> List<Patch> {
  here = floor.to_spot(body.at)
  reaches
    .map(reach => patch_at(somewhere_ahead(body, reach, 2.4, edit rng), grass, cover))
    .filter(patch => cover.rocks.is_clear(here, patch.at))
}

pub fn patch_at(at: Vec2, grass: Meadow, cover: Cover) -> Patch {
  Patch {
    at: floor.to_spot(at),
    mouthful: to_level(pasture.height_at(grass, at).sqrt()),
    lurking: cover.lurking_at(at, grass),
  }
}

// A random place that's at most `reach` away, and at most `spread` radians to either side.
pub fn somewhere_ahead(body: Body, reach: F32, spread: F32, edit rng: Rng) -> Vec2 {
  (side, distance) = rng.float32_pair()
  way = direction(body.heading + (side * 2 - 1) * spread) * (reach * (0.6 + distance * 0.4))
  floor.keep_inside(body.at + way, 0.2)
}

// Something that frightens the fish within `radius` of it: the shark, or a neighbor that bolts.
pub data Alarm { at: Vec2, radius: F32, fright: Level }

// A shark in cover gets closer before it's seen, and one that's rushing is seen from farther off.
pub fn alarm_of(shark: Body, grass: Meadow, cover: Cover) -> Alarm {
  head = shark.at + direction(shark.heading) * 0.8
  radius = (6.8 + shark.speed * 0.25) * (1 - cover.concealment_at(head, grass) * 0.55)
  Alarm { at: head, radius, fright: utmost }
}

// How much it frightens a fish at this place, if it's noticed there at all. No line to a place
// that's over rock is clear, so the shark is hidden there.
pub fn Alarm.fright_at(self, place: Vec2, rocks: Rocks) -> Level? {
  claim result is none or solid.is_clear(rocks, place, @at)

  nearness = 1 - (place - @at).length_squared() / (@radius * @radius)
  if nearness <= 0 or not solid.is_clear(rocks, place, @at) { return none }
  to_level(F32(@fright) / utmost * (0.55 + nearness * 0.45))
}

// A fish can watch something from well beyond the distance at which it takes fright.
pub fn Alarm.is_seen_from(self, place: Vec2, rocks: Rocks) -> Bool {
  (place - @at).length() < @radius * 1.8 and solid.is_clear(rocks, place, @at)
}
