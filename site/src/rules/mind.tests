import ./helpers { rocks_at, spot }

fn hole_at(x: Int, has_room: Bool = true) -> Belief {
  Belief { hole: HoleId { head: x, slot: 0 }, at: Spot { x, y: 0 }, has_room }
}

fn patch_at(x: Int, y: Int = 0, mouthful: Level = 1000, lurking: Level = 0) -> Patch {
  Patch { at: Spot { x, y }, mouthful, lurking }
}

// In the open, this fish has a range of 430 cm.
fn peckish(beliefs: [Belief]) -> Mind { Mind { mood: Mood { hunger: 500 }, beliefs } }

test "a fish passes over a nearer hole that it believes is full" {
  beliefs = [hole_at(900), hole_at(50, has_room: false), hole_at(-300)]
  expect refuge_from(beliefs, Spot { x: 0, y: 0 }, Rocks()) == hole_at(-300)
}

test "a fish with no refuge dares nothing" {
  expect peckish([]).choose([patch_at(0)], Rocks()) is none
  expect peckish([hole_at(0, has_room: false)]).choose([patch_at(0)], Rocks()) is none
}

test "a fish grazes to the end of its range, and less far where a hunter could lurk" {
  mind = peckish([hole_at(0)])
  expect mind.dares(patch_at(430), Rocks()) and not mind.dares(patch_at(431), Rocks())
  expect not mind.dares(patch_at(300, lurking: 500), Rocks())
}

test "a fish takes the nearer of two equal mouthfuls, but goes farther for a better one" {
  mind = peckish([hole_at(0)])
  expect mind.choose([patch_at(400), patch_at(100)], Rocks()) == patch_at(100)
  expect mind.choose([patch_at(100, mouthful: 300), patch_at(400)], Rocks()) == patch_at(400)
  expect mind.choose([patch_at(100, mouthful: 950), patch_at(400)], Rocks())?.at.x == 100
}

test "the hungrier a fish is, the more a mouthful is worth to it" {
  (full, starving) = (Mood { hunger: 0 }, Mood { hunger: 1000 })
  expect Mind { mood: full, beliefs: [hole_at(0)] }.worth(patch_at(0), Rocks()) == 400
  expect Mind { mood: starving, beliefs: [hole_at(0)] }.worth(patch_at(0), Rocks()) == 1400
}

test "a narrow corridor opens between two refuges, if both have room" {
  mind = peckish([hole_at(0), hole_at(1200)])
  expect mind.dares(patch_at(600), Rocks()) and not mind.dares(patch_at(600, y: 150), Rocks())
  expect not mind.dares(patch_at(-600), Rocks())
  expect not peckish([hole_at(0), hole_at(1200, has_room: false)]).dares(patch_at(600), Rocks())
}

test "a fish passes over a nearer hole that's behind rock, and dares nothing if they all are" {
  mind = Mind { mood: Mood { hunger: utmost }, beliefs: [hole_at(500), hole_at(-600)] }
  (one_side, both_sides) = (rocks_at([spot(300, 0)]), rocks_at([spot(300, 0), spot(-300, 0)]))
  expect refuge_from(mind.beliefs, spot(0, 0), Rocks()) == hole_at(500)
  expect refuge_from(mind.beliefs, spot(0, 0), one_side) == hole_at(-600)
  expect refuge_from(mind.beliefs, spot(0, 0), both_sides) is none
  expect mind.dares(patch_at(0), one_side) and not mind.dares(patch_at(0), both_sides)
}

test "rock before either end closes a corridor, and rock beside it doesn't" {
  mind = peckish([hole_at(0), hole_at(1200)])
  expect not mind.dares(patch_at(550), rocks_at([spot(each(250, 950), 0)]))
  expect mind.dares(patch_at(550), rocks_at([spot(250, 100), spot(950, -100)]))
}

test "hiding the nearest hole opens no corridor between two others" {
  aside = Belief { ..hole_at(0), at: spot(0, 500) }
  mind = peckish([hole_at(-550), aside, hole_at(550)])
  expect not mind.dares(patch_at(0), Rocks())
  expect not mind.dares(patch_at(0), rocks_at([spot(0, 300)]))
}
