// How hunger, a scare and the chance of an ambush set the distance that a fish will stray.

pub const utmost = 1000

// An amount from none at all to the utmost.
pub type Level = Int where 0 <= it <= utmost

// Ranges are in centimeters.
pub const shortest_range = 20
pub const longest_range = 660
pub type Range = Int where shortest_range <= it <= longest_range

// A range that rock may have cut to nothing.
pub type Reach = Int where 0 <= it <= longest_range

pub data Mood { hunger: Level, scare: Level = 0 }

// The longest sprint home that a fish will risk, from a place with this much cover for a hunter.
pub fn Mood.range(self, lurking: Level) -> Range {
  appetite = 180 + @hunger * 46 / 100
  shortest_range + lessened(lessened(appetite, lurking * 7 / 10), @scare * 8 / 10)
}

// What's left of a range where a hunter could lurk by rock. Unlike other cover, that can take all
// of it, so rock keeps a fringe of grass however near it is to home.
pub fn beside_rock(range: Range, lurking: Level) -> Reach { lessened(range, lurking) }

// Takes away this many thousandths of a length.
fn lessened(length: Level, share: Level) -> Level {
  claim result <= length

  length * (utmost - share) / utmost
}

// A weak fright doesn't wipe out the memory of a worse one.
pub fn Mood.startle(edit self, fright: Level) {
  claim @scare == max(old @scare, fright) and @hunger == old @hunger
  claim every lurking: Level { @range(lurking) <= (old self).range(lurking) }

  @scare = max(@scare, fright)
}

// Time makes a fish hungrier, and calmer.
pub fn Mood.pass_time(edit self, hungrier: Level, calmer: Level) {
  claim @hunger >= old @hunger and @scare <= old @scare
  claim every lurking: Level { @range(lurking) >= (old self).range(lurking) }

  @hunger = min(@hunger + hungrier, utmost)
  @scare = max(@scare - calmer, 0)
  prove every lurking: Level { @range(lurking) >= (old self).range(lurking) } by {
    hunger_never_shortens_range(old self, Mood { hunger: @hunger, scare: old @scare }, lurking)
  }
}

// A meal does nothing for a scare.
pub fn Mood.feed(edit self, meal: Size) {
  claim @hunger <= old @hunger and @scare == old @scare

  @hunger = max(@hunger - meal, 0)
}

// At equal hunger, a recent scare never lengthens a fish's range.
pub proof fn scare_never_lengthens_range(calmer: Mood, warier: Mood, lurking: Level) {
  claim if calmer.hunger == warier.hunger and calmer.scare <= warier.scare {
    warier.range(lurking) <= calmer.range(lurking)
  }
}

// A range that ignored scares would keep that rule too, so this says that they matter.
pub proof fn terror_halves_range(hunger: Level, lurking: Level) {
  claim Mood { hunger, scare: utmost }.range(lurking) * 2 <= Mood { hunger }.range(lurking)
}

pub proof fn cover_never_lengthens_range(mood: Mood, less: Level, more: Level) {
  claim if less <= more { mood.range(more) <= mood.range(less) }
}

pub proof fn hunger_never_shortens_range(fuller: Mood, hungrier: Mood, lurking: Level) {
  claim if fuller.scare == hungrier.scare and fuller.hunger <= hungrier.hunger {
    fuller.range(lurking) <= hungrier.range(lurking)
  }
}
