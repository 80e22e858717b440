// Keeps the number of fish near the room that there is for them. Young fish settle on a head that's
// short of them, and a fish with no home, or too many neighbors, moves on to another lagoon.
import random { Rng }
import ../rules/rock { Rocks }
import ./fish { Fish, Species, are_exposed, are_sensible }
import ./reef { Head, Reef }

pub const ticks_per_census = 6

// The chance, at each census, that a fish with no head in sight gives up looking.
const chance_to_give_up = 0.025

// A lagoon is crowded if it has more than one fish too many for every this many that it can hold.
const capacity_per_extra_fish = 20

// A crowd thins slowly, so refugees have to compete for holes for a while. The chance that it loses
// a fish at a census starts at the first of these, and rises by 1 for every so many extra fish.
const least_chance_to_thin = 0.15
const extra_fish_per_chance = 250.0

// The most young fish that settle on one head at a census.
const most_young_at_once = 3

// In a full lagoon, a head gets young fish only until it has this many thirds of what it can hold.
const thirds_wanted_when_full = 2

// A fish takes a moment to leave, so only a few make way at once, or they'd make a crowd too. It's
// one for every this many that the lagoon can hold.
const capacity_per_leaver = 20

pub type Census { next_id: Size = 0 }

pub fn Census.new() -> Census { Census {} }

pub fn Census.hold(edit self, reef: Reef, rocks: Rocks, edit swimmers: List<Fish>, edit rng: Rng) {
  claim if are_exposed(old swimmers) { are_exposed(swimmers) }
  claim if are_sensible(old swimmers, rocks) { are_sensible(swimmers, rocks) }

  // However the heads stand, young fish never make the residents outnumber the room for them, or
  // add to a crowd.
  spec room_in_holes = reef.capacity() - reef.heads.sum(head => head.guest_count())
  spec most = max(count_residents(old swimmers, rocks), room_in_holes)
  claim count_residents(swimmers, rocks) <= most

  swimmers.retain(swimmer => not swimmer.is_gone())
  send_off_homeless(rocks, edit swimmers, edit rng)
  var roll = Roll.of(reef, rocks, swimmers)
  if roll.is_crowded() and rng.chance(roll.chance_to_thin()) { thin(edit swimmers) }
  for home in 0..reef.heads.size {
    invariant count_residents(swimmers, rocks) + max(roll.vacancies, 0) <= most

    @settle_young(home, reef, rocks, edit roll, edit swimmers, edit rng)
  }
}

// ## Counting

// What a census has counted. `vacancies` is how many more fish the lagoon has room for, and is
// negative if it has too many. A `home` is an index in the reef's heads, and in `fish_by_home`.
type Roll { capacity: Int, vacancies: Int, fish_by_home: List<Int> }

// A resident counts toward the head that it's nearest to.
fn Roll.of(reef: Reef, rocks: Rocks, swimmers: [Fish]) -> Roll {
  var fish_by_home = reef.heads.map(head => head.guest_count())
  for swimmer in swimmers {
    if home_of(swimmer, reef, rocks) is some(home) { fish_by_home[home] += 1 }
  }

  (capacity, hidden) = (reef.capacity(), reef.heads.sum(head => head.guest_count()))
  Roll { capacity, vacancies: capacity - hidden - count_residents(swimmers, rocks), fish_by_home }
}

fn Roll.is_crowded(self) -> Bool { -@vacancies > @capacity / capacity_per_extra_fish }

fn Roll.chance_to_thin(self) -> F64 {
  least_chance_to_thin + F64(-@vacancies) / extra_fish_per_chance
}

fn is_resident(swimmer: Fish, rocks: Rocks) -> Bool {
  not swimmer.is_homeless(rocks) and swimmer.errand is not :leaving(_)
}

fn count_residents(swimmers: [Fish], rocks: Rocks) -> Int {
  swimmers.count(one => is_resident(one, rocks))
}

fn home_of(swimmer: Fish, reef: Reef, rocks: Rocks) -> Int? {
  if is_resident(swimmer, rocks) { reef.nearest(swimmer.body.at) } else { none }
}

// ## Leaving

fn send_off_homeless(rocks: Rocks, edit swimmers: List<Fish>, edit rng: Rng) {
  claim if are_exposed(old swimmers) { are_exposed(swimmers) }
  claim if are_sensible(old swimmers, rocks) { are_sensible(swimmers, rocks) }
  claim count_residents(swimmers, rocks) <= count_residents(old swimmers, rocks)

  for edit swimmer in swimmers {
    if swimmer.is_homeless(rocks) and rng.chance(chance_to_give_up) { swimmer.leave() }
  }
}

fn thin(edit swimmers: List<Fish>) {
  claim if are_exposed(old swimmers) { are_exposed(swimmers) }

  leaver = hungriest(swimmers, one => one.is_grazing()) else return
  swimmers[leaver].leave()
}

// The index of the hungriest fish that may leave, which is always the one that does.
fn hungriest(swimmers: [Fish], may_leave: fn(Fish) -> Bool) -> Int? {
  List
    .filled_by(swimmers.size, index => index)
    .filter(index => may_leave(swimmers[index]))
    .max_by(index => swimmers[index].mind.mood.hunger)
}

// ## Settling

fn Census.settle_young(
  edit self,
  home: Int,
  reef: Reef,
  rocks: Rocks,
  edit roll: Roll,
  edit swimmers: List<Fish>,
  edit rng: Rng,
) {
  claim if are_exposed(old swimmers) { are_exposed(swimmers) }
  claim if are_sensible(old swimmers, rocks) { are_sensible(swimmers, rocks) }

  // Each young fish takes up a vacancy, or the room of one that leaves.
  spec most = count_residents(old swimmers, rocks) + max(old roll.vacancies, 0)
  claim count_residents(swimmers, rocks) + max(roll.vacancies, 0) <= most

  head = reef.heads[home]
  for _ in 0..most_young_at_once {
    invariant count_residents(swimmers, rocks) + max(roll.vacancies, 0) <= most

    if not (roll.is_short(home, head) and roll.make_room(reef, rocks, edit swimmers)) { return }
    swimmers.push(Fish(@next_id, species_for(head, edit rng), head.at, edit rng))
    roll.fish_by_home[home] += 1
    @next_id += 1
  }
}

// Where heads stand close, the inner ones' fish graze at the edge, and are counted there. So a head
// can be short even in a full lagoon.
fn Roll.is_short(self, home: Int, head: Head) -> Bool {
  thirds_wanted = if @vacancies > 0 { 3 } else { thirds_wanted_when_full }
  @fish_by_home[home] < head.capacity() * thirds_wanted / 3
}

// Finds room for one young fish, and returns false if there's none. It takes a vacancy, or else has
// another fish make way. In a crowd, any number may do that at once.
fn Roll.make_room(edit self, reef: Reef, rocks: Rocks, edit swimmers: List<Fish>) -> Bool {
  if @vacancies > 0 {
    @vacancies -= 1
    return true
  }

  may_leave_now = @is_crowded()
    or swimmers.count(one => one.errand is :leaving(_)) < @capacity / capacity_per_leaver
  may_leave_now and make_way(reef, rocks, edit @fish_by_home, edit swimmers)
}

// A fish leaves a head that has too many. Returns false if there's none.
fn make_way(
  reef: Reef,
  rocks: Rocks,
  edit fish_by_home: List<Int>,
  edit swimmers: List<Fish>,
) -> Bool {
  claim if are_exposed(old swimmers) { are_exposed(swimmers) }
  claim if are_sensible(old swimmers, rocks) { are_sensible(swimmers, rocks) }
  claim count_residents(swimmers, rocks)
    == count_residents(old swimmers, rocks) - if result { 1 } else { 0 }

  has_too_many =
    List.filled_by(fish_by_home.size, home => fish_by_home[home] > reef.heads[home].capacity())
  leaver = hungriest(
    swimmers,
    one => home_of(one, reef, rocks) is some(home) and has_too_many[home],
  ) else return false
  fish_by_home[home_of(swimmers[leaver], reef, rocks) else panic("it has a home")] -= 1
  swimmers[leaver].leave()
  true
}

// Most of a head's fish are of one kind, so the viewer can see them mingle along a corridor.
const chance_of_usual_kind = 0.7

fn species_for(head: Head, edit rng: Rng) -> Species {
  kinds = Species.all.size
  Species.all[if rng.chance(chance_of_usual_kind) { head.id % kinds } else { rng.below(kinds) }]
}
