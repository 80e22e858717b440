expect gloom_at(0) == 0
  and gloom_at(ticks_per_day / 2) == 0
  and gloom_at(ticks_per_day * 19 / 10) == 1

test "the light never jumps, even from one day to the next" {
  for tick in 0..ticks_per_day {
    expect (gloom_at(tick + 1) - gloom_at(tick)).abs() < 0.01
    expect (gold_at(tick + 1) - gold_at(tick)).abs() < 0.01
  }
}

test "it's dusk while the light fails, and dawn while it returns" {
  for tick in 5..ticks_per_day * 2 by 10 {
    (gloom, next) = (gloom_at(tick), gloom_at(tick + 1))
    expect match phase_at(tick) {
      :day => gloom == 0
      :dusk => gloom < next
      :night => gloom == 1
      :dawn => gloom > next
    }
  }
}
