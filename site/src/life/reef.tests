import random
import shading { vec2 }

test "a hole that has room lets in a fish that's at its mouth, and none that's farther off" {
  (meters, gets_in) = each((F32(0), true), (F32(0.3), true), (F32(0.4), false), (F32(12), false))
  var reef = Reef(), rng = random.new(1)
  reef.plant(vec2(20, 20), :small)
  guest = Fish(0, :convict, reef.heads[0].mouth(2) + vec2(meters, 0), edit rng)
  expect (reef.admit(HoleId { head: 0, slot: 2 }, guest) is none) == gets_in
  expect reef.heads[0].guest_count() == if gets_in { 1 } else { 0 }
}
