import math { tau }
import shading { direction }
import ./helpers { lawn, mow }

// The water is clear here.
const flats = vec2(20, 12)

// What's remembered of a shark that has been in sight for this long.
fn Cover.watch(edit self, shark: Vec2?, seconds: Int) {
  for _ in 0..seconds * 5 { @remember(shark, 0.2) }
}

test "the taller the grass, the better it hides a hunter" {
  (height, lurking) = each((0, 0), (50, 72), (125, 180), (250, 360))
  expect (Cover().lurking_at(flats, lawn(height)) - lurking).abs() <= 1
}

test "mowing clears the view on whichever side it's done, but not from far off" {
  way = direction(F32(each(0..6)) * tau / 6)
  var grass = Meadow()
  for _ in 0..5 { _ = mow(edit grass, flats + way * 2.2) }
  expect Cover().lurking_at(flats, grass) == 360

  for _ in 0..5 { _ = mow(edit grass, flats + way * 1.2) }
  expect (Cover().lurking_at(flats, grass) - 300).abs() <= 1
}

test "murky water, the night and a sighting each hide a hunter on bare sand, and add to the grass" {
  (sand, grass) = (lawn(0), Meadow())
  var cover = Cover()
  for deep in [vec2(56.8, 28), vec2(8.5, 30)] {
    expect cover.lurking_at(deep, sand) > 850 and cover.lurking_at(deep, grass) == utmost
  }

  cover.gloom = 1
  expect (cover.lurking_at(flats, sand), cover.lurking_at(flats, grass)) == (500, 860)

  cover.gloom = 0
  cover.remember(flats, 0.2)
  expect (cover.lurking_at(flats, sand) - 260).abs() <= 1
  expect (cover.lurking_at(flats, grass) - 620).abs() <= 1
}

test "dread is worst at a sighting, falls off alike in all directions, and is gone in 70 seconds" {
  sand = lawn(0)
  var cover = Cover()
  cover.watch(flats, 6)
  expect cover.lurking_at(flats, sand) > 990
  for k in 0..16 {
    way = direction(F32(k) * tau / 16)
    expect 470 < cover.lurking_at(flats + way * 4.25, sand) < 510
    expect cover.lurking_at(flats + way * 8, sand) == 0
  }

  cover.watch(none, 35)
  expect 480 < cover.lurking_at(flats, sand) < 510
  cover.watch(none, 36)
  expect cover.lurking_at(flats, sand) == 0
}

// Places reach a little past every edge of the lagoon.
fn place_of(x: u8, y: u8) -> Vec2 { (floor.size + 4) * vec2(F32(x), F32(y)) / 255 - 2 }

test "no place feels safer for a sighting or the dark, or less safe for being mown" (
  place: (u8, u8),
  sighting: (u8, u8),
  gloom: u8,
  mown: (i8, i8),
) {
  at = place_of(place.0, place.1)
  var grass = Meadow(), unseen = Cover()
  unseen.remember(at, 0.2)
  var seen = copy unseen
  unseen.remember(none, 0.2)
  seen.remember(place_of(sighting.0, sighting.1), 0.2)
  by_day = seen.lurking_at(at, grass)
  expect by_day >= unseen.lurking_at(at, grass)

  seen.gloom = F32(gloom) / 255
  by_night = seen.lurking_at(at, grass)
  expect by_night >= by_day

  _ = mow(edit grass, at + vec2(F32(mown.0), F32(mown.1)) / 64)
  expect seen.lurking_at(at, grass) <= by_night
}
