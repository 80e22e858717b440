// The coral heads, and the holes in them.
import math { tau }
import shading { Vec2, direction, random, sqrt }
import ../rules/hole { Hole }
import ../rules/mind { HoleId }
import ../rules/refusal { Refusal }
import ../rules/rock { Rocks }
import ../spiral { golden_angle }
import ./fish { Fish }
import ./floor
import ./senses { Alarm }

pub const most_heads = 32

// Heads stand far enough apart that two fully grown ones don't overlap.
const spacing: F32 = 3.6

pub table Stage | hole_count: Int {
  small         | 4
  medium        | 6
  large         | 9
}

// `spread` is how many holes' worth of coral has grown so far. It's only for show.
pub data Head { id: Size, at: Vec2, holes: List<Hole<Fish>> = [], spread: F32 = 1.5 }

pub fn Head.radius(self) -> F32 { 0.5 * sqrt(F32(@holes.size)) + 0.3 }

pub fn Head.capacity(self) -> Int { @holes.sum(hole => hole.capacity) }

pub fn Head.guest_count(self) -> Int { @holes.sum(hole => hole.guests.size) }

// The holes lie on a spiral, so a head can gain more without moving those that it has.
pub fn Head.mouth(self, slot: Int) -> Vec2 {
  @at + direction(F32(slot) * golden_angle + F32(@id % 44)) * (0.46 * sqrt(F32(slot) + 0.6))
}

fn Head.grow_to(edit self, stage: Stage) {
  while @holes.size < stage.hole_count {
    capacity = (3 + random(@id * 16 + @holes.size) * 4).to_int_clamped(3, 6)
    @holes.push(Hole.new<Fish>(capacity))
  }
}

pub type Reef { pub readonly heads: List<Head> = [], next_id: Size = 0 }

pub fn Reef.new() -> Reef { Reef {} }

pub spec fn Reef.guest_count(self) -> Int {
  @heads.sum(head => head.holes.sum(hole => hole.guests.size))
}

// Where a head stands, if it's planted at this place or moved to it.
pub fn site_for(wanted: Vec2) -> Vec2 { floor.keep_inside(wanted, 1) }

pub fn Head.crowds(self, site: Vec2) -> Bool { (@at - site).length() < spacing }

pub fn Reef.plant(edit self, wanted: Vec2, stage: Stage) {
  claim @guest_count() == (old self).guest_count()

  at = site_for(wanted)
  if @heads.size >= most_heads { fail Refusal.too_many_heads }
  if @heads.any(head => head.crowds(at)) { fail Refusal.head_near_head }
  var head = Head { id: @next_id, at }
  head.grow_to(stage)
  @heads.push(head)
  @next_id += 1
}

pub fn Reef.enlarge(edit self, index: Int) {
  claim @guest_count() == (old self).guest_count()

  edit head = @heads[index]
  next =
    Stage.all.first_where(stage => stage.hole_count > head.holes.size) else fail Refusal.fully_grown
  head.grow_to(next)
}

// Whether it's the same head, with the same fish in the same holes, wherever it stands. Its id sets
// its colors.
pub spec fn Head.is_same_as(self, before: Head) -> Bool {
  identical(self, Head { ..before, at: @at, holes: @holes })
    and @holes.size == before.holes.size
    and every slot, hole in @holes { is_same_hole(hole, before.holes[slot]) }
}

spec fn is_same_hole(hole: Hole<Fish>, before: Hole<Fish>) -> Bool {
  hole.capacity == before.capacity
    and hole.guests.size == before.guests.size
    and every seat, guest in hole.guests { guest.id == before.guests[seat].id }
}

pub spec fn Reef.is_crowded(self, site: Vec2, leaving_out: Int) -> Bool {
  any index, head in @heads { index != leaving_out and head.crowds(site) }
}

// The fish that are hiding in it go along.
pub fn Reef.move(edit self, index: Int, wanted: Vec2) {
  claim @guest_count() == (old self).guest_count()
  claim fails == (old self).is_crowded(site_for(wanted), index)
  claim if fails { identical(self, old self) }
  claim if succeeds {
    identical(@heads[index].at, site_for(wanted)) and @heads[index].is_same_as(old @heads[index])
  }

  claim @heads.size == old @heads.size
  claim every other, head in @heads { other == index or identical(head, (old @heads)[other]) }

  at = site_for(wanted)
  for other, neighbor in @heads {
    if other != index and neighbor.crowds(at) { fail Refusal.head_near_head }
  }

  edit head = @heads[index]
  shift = at - head.at
  head.at = at
  moved = copy head
  for edit hole in head.holes { hole.tend((edit guest) => guest.ride(moved, shift)) }
}

// Takes a head away, and returns the fish that were hiding in it.
pub fn Reef.lift(edit self, index: Int) -> List<Fish> {
  claim @guest_count() + result.size == (old self).guest_count()
  claim result.all(one => one.errand is :chewing)

  var evicted = @heads.remove(index).holes.flat_map(hole => hole.guests)
  prove evicted.size == (old @heads)[index].holes.sum(hole => hole.guests.size)
  for edit guest in evicted { guest.come_out() }
  evicted
}

pub fn Reef.capacity(self) -> Int { @heads.sum(head => head.capacity()) }

// The index in `heads` of the one that's at a place, give or take a fingertip.
pub fn Reef.head_at(self, at: Vec2) -> Int? {
  index = try @nearest(at)
  if (@heads[index].at - at).length() < @heads[index].radius() + 0.7 { index } else { none }
}

// The index in `heads` of the one that's nearest to a place.
pub fn Reef.nearest(self, at: Vec2) -> Int? {
  var nearest: Int? = none, least = F32.infinity()
  for index, head in @heads {
    distance = (head.at - at).length_squared()
    if distance < least { (nearest, least) = (some(index), distance) }
  }

  nearest
}

pub fn Reef.has_room(self, hole: HoleId) -> Bool {
  @heads.any(head => head.id == hole.head and head.holes[hole.slot].has_room())
}

// Hands the fish back if the hole is full, or isn't where the fish is.
pub fn Reef.admit(edit self, hole: HoleId, take guest: Fish) -> Fish? {
  claim match result {
    some(refused) => identical(refused, guest) and identical(self, old self)
    none => @guest_count() == (old self).guest_count() + 1
  }

  // It gets in just if that hole has room and it's at the mouth, and then it's in that hole and no
  // other.
  claim if (old @heads).find_where(head => head.id == hole.head) is some(index) {
    home = (old @heads)[index]
    if guest.has_reached(floor.to_spot(home.mouth(hole.slot)))
        and home.holes[hole.slot].guests.size < home.holes[hole.slot].capacity {
      result is none
        and identical(@heads[index].holes[hole.slot].guests, home.holes[hole.slot].guests + [guest])
    } else {
      result is not none
    }
  }

  head = @heads.find_where(other => other.id == hole.head) else return guest
  if not guest.has_reached(floor.to_spot(@heads[head].mouth(hole.slot))) { return guest }
  @heads[head].holes[hole.slot].admit(guest)
}

// Returns the fish that come out of their holes in this tick.
pub fn Reef.tick(edit self, shark: Alarm, rocks: Rocks) -> List<Fish> {
  claim @guest_count() + result.size == (old self).guest_count()
  claim result.all(one => one.errand is :chewing)

  var emerging = List<Fish>()
  for edit head in @heads {
    head.spread += (F32(head.holes.size) - head.spread) * 0.08
    for slot in 0..head.holes.size {
      if head.holes[slot].guests.is_empty() { continue }
      mouth = head.mouth(slot)
      if shelter(edit head.holes[slot], mouth, shark, rocks) is some(guest) { emerging.push(guest) }
    }
  }

  emerging
}

// The guests of a hole sit in a ring and watch the shark, until one of them dares to come out.
fn shelter(edit hole: Hole<Fish>, mouth: Vec2, shark: Alarm, rocks: Rocks) -> Fish? {
  claim hole.guests.size == old hole.guests.size - if result is none { 0 } else { 1 }
  claim if result is some(guest) { guest.errand is :chewing }

  var facing: F32 = 0
  between_seats = tau / F32(hole.capacity)
  hole.tend((edit guest) => {
    guest.hide(mouth + direction(facing) * 0.06, facing)
    _ = guest.notice(shark, rocks)
    facing += between_seats
  })

  var bold = hole.release(try hole.guests.find_where(guest => guest.dares_come_out()))
  bold.come_out()
  bold
}
