// A hiding hole. It owns whoever is inside it, so a fish can't be hidden without taking up room.

pub type Capacity = Int where 1 <= it <= 8

pub type Hole<Guest> { pub readonly capacity: Capacity, pub readonly guests: List<Guest> }
  // No hole exceeds its capacity.
  claim @guests.size <= @capacity

pub fn Hole.new<Guest>(capacity: Capacity) -> Hole<Guest> {
  claim result.capacity == capacity and result.guests.is_empty()

  Hole { capacity, guests: [] }
}

pub fn Hole.has_room<Guest>(self) -> Bool { @guests.size < @capacity }

// Lets a guest in if there's room, and otherwise hands it back.
pub fn Hole.admit<Guest>(edit self, take guest: Guest) -> Guest? {
  spec was_full = old @guests.size == old @capacity
  claim if was_full { identical(result, some(guest)) and identical(self, old self) }
  claim if not was_full { result is none and identical(@guests, old @guests + [guest]) }
  claim @capacity == old @capacity

  if not @has_room() { return guest }
  @guests.push(guest)
  none
}

// Hands back the guest at this index in `guests`.
pub fn Hole.release<Guest>(edit self, index: Int) -> Guest {
  require 0 <= index < @guests.size
  claim identical(result, old @guests[index])
  claim identical(@guests, old @guests[..index] + old @guests[index + 1..])
  claim @capacity == old @capacity

  @guests.remove(index)
}

// Changes each guest where it is.
pub fn Hole.tend<Guest>(edit self, care: fn(edit Guest)) {
  claim @guests.size == old @guests.size and @capacity == old @capacity

  for edit guest in @guests { care(edit guest) }
}
