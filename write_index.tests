import random

// Each run of steps has its own pace, so the guesses range from good to useless.
test "a count by guessing agrees with a plain one" (paces: List<(u8, u16)>, seed: u64) {
  var steps = List<u32>(), rng = random.new(seed), last_step = 0
  for (count, gap) in paces.first_items(5) {
    for _ in 0..count {
      last_step += 1 + rng.below(Int(gap) + 1)
      steps.push(u32(last_step))
    }
  }

  for _ in 0..20 {
    step = u32(Int(rng.choice(steps) else 0) + rng.below(2))
    for asked in [0, step.saturating_sub(1), step, u32(last_step)] {
      expect count_up_to(steps, asked, u32(last_step + 1), _ => {})
        == steps.count(at => at <= asked)
    }
  }
}

test "the last step that a history can have is counted" {
  last = u32.max_value()
  steps = List.filled_by(100, n => last - 99 + u32(n))
  expect count_up_to(steps, last, last, _ => {}) == 100
    and count_up_to(steps, last - 60, last, _ => {}) == 40
  expect count_up_to(steps, 0, last, _ => {}) == 0
}
