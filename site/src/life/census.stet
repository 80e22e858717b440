// Keeps the number of fish near the room that there is for them. Young fish settle on a head that's
// short of them, and a fish with no home, or too many neighbors, moves on to another lagoon.
import random { Rng }
import ../rules/rock { Rocks }
import ./fish { Fish, Species, are_exposed, are_sensible }
import ./reef { Head, Reef }

pub const ticks_per_census = 6

// The chance, at each census, that a fish with no head in sight gives up looking.
const chance_to_give_up = 0.025

pub type Census { next_id: Size = 0 }

pub fn Census.new() -> Census { Census {} }

pub fn Census.hold(edit self, reef: Reef, rocks: Rocks, edit swimmers: List<Fish>, edit rng: Rng) {
  claim if are_exposed(old swimmers) { are_exposed(swimmers) }
  claim if are_sensible(old swimmers, rocks) { are_sensible(swimmers, rocks) }

  // However the heads stand, young fish never make the residents outnumber the places, or add to a
  // crowd.
  spec free_places = reef.capacity() - reef.heads.sum(head => head.guest_count())
  spec most = max(count_residents(old swimmers, rocks), free_places)
  claim count_residents(swimmers, rocks) <= most

  swimmers.retain(swimmer => not swimmer.is_gone())
  for edit swimmer in swimmers {
    invariant if are_exposed(old swimmers) { are_exposed(swimmers) }
    invariant count_residents(swimmers, rocks) <= most

    if swimmer.is_homeless(rocks) and rng.chance(chance_to_give_up) { swimmer.leave() }
  }

  var counts = residents(reef, rocks, swimmers)
  var spare_room =
    reef.capacity() - reef.heads.sum(head => head.guest_count()) - count_residents(swimmers, rocks)

  // A crowd thins slowly, so refugees have to compete for holes for a while.
  leeway = reef.capacity() / 20
  is_crowded = spare_room < -leeway
  if is_crowded and rng.chance(0.15 - F64(spare_room) / 250) { thin(edit swimmers) }

  for place, head in reef.heads {
    invariant if are_sensible(old swimmers, rocks) { are_sensible(swimmers, rocks) }
    invariant count_residents(swimmers, rocks) + max(spare_room, 0) <= most

    for _ in 0..3 {
      invariant if are_sensible(old swimmers, rocks) { are_sensible(swimmers, rocks) }
      invariant count_residents(swimmers, rocks) + max(spare_room, 0) <= most

      // Where heads stand close, the inner ones' fish graze at the edge, and are counted there. So
      // a head can be short in a full lagoon, and then a young fish only takes another's place.
      wanted = if spare_room > 0 { head.capacity() } else { head.capacity() * 2 / 3 }
      if counts[place] >= wanted { break }
      if spare_room > 0 {
        spare_room -= 1
      } else {
        // A fish takes a moment to leave, so only a few go at once, or they'd make a crowd too.
        if not is_crowded and swimmers.count(one => one.errand is :leaving(_)) >= leeway { break }
        if not make_way(reef, rocks, edit counts, edit swimmers) { break }
      }

      swimmers.push(Fish(@next_id, species_for(head, edit rng), head.at, edit rng))
      counts[place] += 1
      @next_id += 1
    }
  }
}

fn is_resident(swimmer: Fish, rocks: Rocks) -> Bool {
  not swimmer.is_homeless(rocks) and swimmer.errand is not :leaving(_)
}

fn count_residents(swimmers: [Fish], rocks: Rocks) -> Int {
  swimmers.count(one => is_resident(one, rocks))
}

// How many fish each head has, counting a swimmer toward the one that it's nearest to.
fn residents(reef: Reef, rocks: Rocks, swimmers: [Fish]) -> List<Int> {
  var counts = reef.heads.map(head => head.guest_count())
  for swimmer in swimmers {
    if not is_resident(swimmer, rocks) { continue }
    if reef.nearest(swimmer.body.at) is some(place) { counts[place] += 1 }
  }

  counts
}

// The hungriest fish is the one that leaves.
fn thin(edit swimmers: List<Fish>) {
  claim if are_exposed(old swimmers) { are_exposed(swimmers) }

  grazers =
    List.filled_by(swimmers.size, place => place).filter(place => swimmers[place].is_grazing())
  hungriest = grazers.max_by(place => swimmers[place].mind.mood.hunger) else return
  swimmers[hungriest].leave()
}

// The hungriest fish of any head that has too many leaves. Returns false if there's none.
fn make_way(reef: Reef, rocks: Rocks, edit counts: List<Int>, edit swimmers: List<Fish>) -> Bool {
  claim if are_exposed(old swimmers) { are_exposed(swimmers) }
  claim if are_sensible(old swimmers, rocks) { are_sensible(swimmers, rocks) }
  claim count_residents(swimmers, rocks)
    == count_residents(old swimmers, rocks) - if result { 1 } else { 0 }

  has_too_many = List.filled_by(counts.size, home => counts[home] > reef.heads[home].capacity())
  spare = List
    .filled_by(swimmers.size, place => place)
    .filter(
      place => is_resident(swimmers[place], rocks)
        and reef.nearest(swimmers[place].body.at) is some(home)
        and has_too_many[home]
    )
  hungriest = spare.max_by(place => swimmers[place].mind.mood.hunger) else return false
  counts[reef.nearest(swimmers[hungriest].body.at) else panic("it has a home")] -= 1
  swimmers[hungriest].leave()
  true
}

// Most of a head's fish are of one kind, so the viewer can see them mingle along a corridor.
fn species_for(head: Head, edit rng: Rng) -> Species {
  kinds = Species.all.size
  Species.all[if rng.chance(0.7) { head.id % kinds } else { rng.below(kinds) }]
}
