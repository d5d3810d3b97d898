import random

// Each run of positions has its own pace, so the guesses range from good to useless.
test "a count by guessing agrees with a plain one" (paces: List<(u8, u16)>, seed: u64) {
  var positions = List<u32>(), rng = random.new(seed), last_position = 0
  for (count, gap) in paces.first_items(5) {
    for _ in 0..count {
      last_position += 1 + rng.below(Int(gap) + 1)
      positions.push(u32(last_position))
    }
  }

  for _ in 0..20 {
    position = u32(Int(rng.choice(positions) else 0) + rng.below(2))
    for asked in [0, position.saturating_sub(1), position, u32(last_position)] {
      expect count_up_to(positions, asked, u32(last_position + 1), _ => {})
        == positions.count(at => at <= asked)
    }
  }
}

test "the last position that an index can have is counted" {
  last = u32.max_value()
  positions = List.filled_by(100, n => last - 99 + u32(n))
  expect count_up_to(positions, last, last, _ => {}) == 100
    and count_up_to(positions, last - 60, last, _ => {}) == 40
  expect count_up_to(positions, 0, last, _ => {}) == 0
}
