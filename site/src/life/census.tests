import shading { Vec2, direction, vec2 }
import ./floor
import ./helpers { all_fish, at_peace, height_around, lay, pen_round, run_for, with_heads }
import ./lagoon { Lagoon }
import ./reef { Stage, site_for }

test "a head gains fish as it grows, until they match its room" {
  var lagoon = at_peace()
  lagoon.plant(vec2(20, 20), :small)
  run_for(edit lagoon, 3)
  few = lagoon.reef.capacity()
  expect all_fish(lagoon).size == few

  lagoon.enlarge(0)
  run_for(edit lagoon, 3)
  expect all_fish(lagoon).size == lagoon.reef.capacity() > few
}

test "lifting a head turns out the fish that hide in it, and they leave as its halo grows over" {
  var lagoon = at_peace()
  lagoon.plant(vec2(20, 20), :medium)
  run_for(edit lagoon, 30)
  lagoon.shark.lead(vec2(20, 20))
  run_for(edit lagoon, 12)
  everyone = all_fish(lagoon).size
  expect lagoon.swimmers.size < everyone / 2

  lagoon.lift(0)
  expect lagoon.swimmers.size == everyone
  run_for(edit lagoon, 70)
  expect all_fish(lagoon).is_empty() and height_around(lagoon, vec2(20, 20), 2) == 1
}

test "refugees crowd a neighboring head for a while, and then thin out" {
  var lagoon = at_peace()
  lagoon.plant(vec2(20, 20), :small)
  lagoon.plant(vec2(26, 20), :large)
  run_for(edit lagoon, 10)
  lagoon.lift(1)
  run_for(edit lagoon, 10)
  expect all_fish(lagoon).size > lagoon.reef.capacity() * 2

  run_for(edit lagoon, 80)
  expect 0 <= all_fish(lagoon).size - lagoon.reef.capacity() <= 1
}

test "fish that are walled off from their head search and leave, and others take their places" {
  var lagoon = at_peace()
  home = vec2(20, 20)
  lagoon.plant(home, :medium)
  run_for(edit lagoon, 60)
  lay(edit lagoon, pen_round(home))
  run_for(edit lagoon, 1)
  outside = lagoon.swimmers.filter(one => not one.body.is_within(4, home))
  expect outside.size > 3 and outside.all(one => one.errand is :searching(_) | :leaving(_))
  expect outside.any(one => one.is_homeless(lagoon.cover.rocks) and one.mind.beliefs.size == 6)

  run_for(edit lagoon, 70)
  expect all_fish(lagoon).all(one => one.body.is_within(4, home))
  expect all_fish(lagoon).size == lagoon.reef.capacity()
}

// ## Heads that stand close together

fn grid(from: Vec2, columns: Size, rows: Size, gap: F32) -> List<Vec2> {
  List.filled_by(columns * rows, k => from + vec2(F32(k % columns), F32(k / columns)) * gap)
}

fn with_nine_heads() -> Lagoon { with_heads(grid(vec2(24, 16), 3, 3, 4), stage: :large) }

// It counts every fish, as the tally does, even one that's on its way out.
fn expect_fish_to_match_room(lagoon: Lagoon) {
  room = lagoon.reef.capacity()
  fish = lagoon.swimmers.size + lagoon.reef.heads.sum(head => head.guest_count())
  expect room - room / 10 <= fish <= room + room / 10
}

fn expect_match_for_ten_minutes(take lagoon: Lagoon) {
  run_for(edit lagoon, 60)
  for _ in 2..=10 {
    run_for(edit lagoon, 60)
    expect_fish_to_match_room(lagoon)
  }
}

test "nine close heads have as many fish as they can hold, to within a tenth" {
  set_time_limit(8m)
  expect_match_for_ten_minutes(with_nine_heads())
}

test "32 close heads have as many fish as they can hold, to within a tenth" {
  set_time_limit(20m)
  expect_match_for_ten_minutes(with_heads(grid(vec2(4, 8), 8, 4, 4.4), stage: :large))
}

test "32 close heads with boulders between them have as many fish as they can hold, to within a tenth" {
  set_time_limit(20m)
  var lagoon = with_heads(grid(vec2(4, 8), 8, 4, 4.4), stage: :large)
  for at in grid(vec2(6.2, 10.2), 7, 3, 4.4) { lay(edit lagoon, [at]) }
  expect_match_for_ten_minutes(lagoon)
}

fn grazers_round(lagoon: Lagoon, at: Vec2) -> Int {
  lagoon.swimmers.count(one => one.is_grazing() and one.eaten > 0 and one.body.is_within(5, at))
}

test "beside a crowd, a new head gets fish, and has them again once it's moved" {
  set_time_limit(8m)
  var lagoon = with_nine_heads()
  run_for(edit lagoon, 300)
  lagoon.plant(vec2(10, 8), :small)
  run_for(edit lagoon, 30)
  expect grazers_round(lagoon, vec2(10, 8)) >= 8

  lagoon.move(9, vec2(10, 18))
  run_for(edit lagoon, 30)
  expect grazers_round(lagoon, vec2(10, 18)) >= 8
}

// Each head is planted as close as it can be to the one before, in this direction, if it fits.
test "however the heads stand, a lagoon that has settled has about as many fish as it can hold" (
  start: (u8, u8),
  heads: [(u8, Stage); 5],
  has_shark: Bool,
) {
  set_time_limit(4m)
  var lagoon = Lagoon(1), at = vec2(F32(start.0), F32(start.1)) / 255 * floor.size
  if not has_shark { lagoon.shark.send_away() }
  for (way, stage) in heads {
    at = site_for(at + direction(F32(way)) * 3.7)
    lagoon.plant(at, stage) catch :head_near_head {}
  }

  run_for(edit lagoon, 30)
  for _ in 0..40 {
    run_for(edit lagoon, 1)
    expect_fish_to_match_room(lagoon)
  }
}

test "a new head soon gets fish, though refugees fill the lagoon and the shark is among them" {
  var lagoon = with_heads(grid(vec2(24, 16), 2, 2, 4), stage: :large)
  run_for(edit lagoon, 20)
  for _ in 0..3 { lagoon.lift(1) }
  if each(false, true) { lagoon.shark.lead(vec2(24, 16)) }
  run_for(edit lagoon, 8)
  lagoon.plant(vec2(6, 6), :small)
  run_for(edit lagoon, 10)
  expect all_fish(lagoon).size > lagoon.reef.capacity() * 2
  expect grazers_round(lagoon, vec2(6, 6)) >= lagoon.reef.heads[1].capacity() / 2
}
