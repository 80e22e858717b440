// No fish and no grass is lost, whatever is done to the lagoon. These check every tick.
import shading { Vec2, direction, vec2 }
import ./body { ticks_per_second }
import ./helpers {
  all_fish, fish_by_id, lay, middle, pen_round, roll_call, tick_soundly, with_halo,
}
import ./lagoon { Lagoon }

type Meddling =
  | plant(u8, u8)
  | enlarge(u8)
  | move(u8, u8, u8)
  | lift(u8)
  | lead(u8, u8)
  | let_go
  | wall(u8, u8, u8)
  | lift_rock(u8)

// Places are drawn from one corner of the lagoon and a little beyond it, so that things often meet.
fn place_of(x: u8, y: u8) -> Vec2 { vec2(F32(x % 24), F32(y % 24)) - 2 }

fn meddle(edit lagoon: Lagoon, meddling: Meddling) {
  heads = lagoon.reef.heads.size
  match meddling {
    :plant(x, y) => lagoon.plant(place_of(x, y), :small) catch :head_near_head | :head_near_rock {}
    :enlarge(head) if heads > 0 => lagoon.enlarge(Int(head) % heads) catch :fully_grown {}
    :lift(head) if heads > 0 => lagoon.lift(Int(head) % heads)
    :move(head, x, y) if heads > 0 => lagoon.move(
      Int(head) % heads,
      place_of(x, y),
    ) catch :head_near_head | :head_near_rock {}
    :enlarge(_) | :move(_, _, _) | :lift(_) => {}
    :lead(x, y) => lagoon.shark.lead(place_of(x, y))
    :let_go => lagoon.shark.let_go()
    :wall(x, y, angle) => {
      piece = lagoon.new_piece()
      for k in -8..=8 {
        at = place_of(x, y) + direction(F32(angle)) * F32(k)
        lagoon.set_boulder(at, piece) catch :boulder_near_head {}
      }
    }
    :lift_rock(piece) => lagoon.lift_rock(piece % 3)
  }
}

test "whatever the viewer does, no fish is lost or doubled, and all that's eaten goes into a fish" (
  meddlings: [Meddling; 6],
) {
  set_time_limit(2m)
  var lagoon = Lagoon(1)
  lagoon.plant(vec2(10, 10), :small)
  lagoon.shark.lead(vec2(20, 10))
  for meddling in meddlings {
    present = roll_call(lagoon)
    meddle(edit lagoon, meddling)
    expect roll_call(lagoon) == present
    for _ in 0..45 { tick_soundly(edit lagoon) }
  }

  expect lagoon.grass.grown == lagoon.grass.standing() + lagoon.grass.eaten
}

test "a pen that's laid over fish loses none, and none crosses it as the shark comes and goes" {
  set_time_limit(2m)
  var lagoon = with_halo(each(1..=3))
  (present, grass) = (roll_call(lagoon), copy lagoon.grass)
  expect lagoon.swimmers.count(one => 3.2 < (one.body.at - middle).length() < 4.8) > 5

  lay(edit lagoon, pen_round(middle))
  expect roll_call(lagoon) == present and lagoon.grass == grass
  for tick in 0..40 * ticks_per_second {
    lagoon.shark.lead(middle + direction(F32(tick / 60) * if tick < 600 { 1 } else { 3 }) * 7)
    before = fish_by_id(lagoon)
    expect before.all((_, one) => pen_round(middle).all(at => not one.body.is_within(0.97, at)))
    tick_soundly(edit lagoon)
    for one in all_fish(lagoon) {
      earlier = before.get(one.id) else continue
      expect one.body.is_within(4, middle) == earlier.body.is_within(4, middle)
    }
  }
}
