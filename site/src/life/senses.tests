import shading { vec2 }
import ./helpers { fill, lawn }

// A lone head, whose first hole is full.
fn crowded_reef(edit rng: Rng) -> Reef {
  var reef = Reef()
  reef.plant(vec2(20, 20), :small) catch _ { panic("the reef is empty") }
  fill(edit reef, HoleId { head: 0, slot: 0 }, edit rng)
  reef
}

test "a fish trusts a hole from afar, learns that it's full up close, and hopes again in time" {
  var rng = random.new(1)
  reef = crowded_reef(edit rng)
  expect look_around(vec2(33, 20), [], reef, edit rng).is_empty()

  var beliefs = look_around(vec2(25, 20), [], reef, edit rng)
  expect beliefs.map(belief => belief.has_room) == [true, true, true, true]
  beliefs = look_around(vec2(20, 20), beliefs, reef, edit rng)
  expect beliefs.map(belief => belief.has_room) == [false, true, true, true]

  beliefs = look_around(vec2(25, 20), beliefs, reef, edit rng)
  expect not beliefs[0].has_room
  for _ in 0..60 { beliefs = look_around(vec2(25, 20), beliefs, reef, edit rng) }
  expect beliefs[0].has_room
}

test "a full hole isn't taken for the same hole of another head" {
  var rng = random.new(1)
  var reef = crowded_reef(edit rng)
  reef.plant(vec2(26, 20), :small)
  beliefs = look_around(vec2(20, 20), [], reef, edit rng)
  expect beliefs.size == 8
  expect beliefs.filter(belief => not belief.has_room).map(belief => belief.hole)
    == [HoleId { head: 0, slot: 0 }]
}

test "the shark gets closer unseen in the channel than on the flats" {
  on_flats = alarm_of(Body { at: vec2(20, 10), heading: 0 }, Meadow(), Cover())
  in_channel = alarm_of(Body { at: vec2(54, 28), heading: 0 }, Meadow(), Cover())
  expect on_flats.fright_at(on_flats.at + vec2(4, 0), Rocks()) is not none
  expect in_channel.fright_at(in_channel.at + vec2(4, 0), Rocks()) is none
}

test "the shark gets closer unseen in tall grass than over sand" {
  shark = Body { at: vec2(20, 10), heading: 0 }
  (over_sand, in_grass) = (alarm_of(shark, lawn(0), Cover()), alarm_of(shark, Meadow(), Cover()))
  expect over_sand.fright_at(over_sand.at + vec2(6, 0), Rocks()) is not none
  expect in_grass.fright_at(in_grass.at + vec2(6, 0), Rocks()) is none
}

test "a patch offers the grass that's on it, and has all the cover that's round it" {
  at = vec2(20, 10)
  (height, mouthful, lurking) = each((0, 0, 0), (40, 400, 57), (250, 1000, 360))
  patch = patch_at(at, lawn(height), Cover())
  expect patch.at == floor.to_spot(at)
  expect (patch.mouthful - mouthful).abs() <= 1 and (patch.lurking - lurking).abs() <= 1
}
