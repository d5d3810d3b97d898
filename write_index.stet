// Lists the steps at which each key was written and removed, so that a history can find a key's
// value at a step without going through the trie.

import ./slots { Edit, absent }

// A search ends by counting the steps in a window of this size, all at once.
const window = 32

// After this many guesses, the steps are too uneven for guessing to pay.
const max_guesses = 4

// `writes` has the step of each of the key's values, in the store's order.
type KeySteps { writes: List<u32> = [], removals: List<u32> = [] }

internal type WriteIndex { by_key: List<KeySteps> = [] }

internal fn WriteIndex.new() -> WriteIndex { WriteIndex {} }

// Edits have to be added in the order of their steps.
internal inline fn WriteIndex.add(edit self, step: u32, change: Edit) {
  if change.key_number >= @by_key.size { @by_key.grow_to(change.key_number + 1, KeySteps {}) }

  edit steps = @by_key[change.key_number]
  if change.after == absent { steps.removals.push(step) } else { steps.writes.push(step) }
}

// One of a key's values, by how many came before it, and the step that wrote it.
internal data Write { number: u32, step: u32 }

// Returns the write whose value a key has at `step`, in a history that ends at `last_step`.
// `announce` is told roughly which write that will be, before this waits for memory to find out.
internal inline fn WriteIndex.write_at(
  self,
  key_number: u32,
  step: u32,
  last_step: u32,
  announce: fn(Int),
) -> Write? {
  steps = try @by_key.get(key_number)
  count = count_up_to(steps.writes, step, last_step, announce)
  if count == 0 { return none }

  write = Write { number: u32(count - 1), step: steps.writes[count - 1] }
  if steps.removals.is_empty() { return write }

  removal = steps.removals.get(count_up_to(steps.removals, write.step, last_step, _ => {}))
  if removal is some(at) and at <= step { none } else { write }
}

// How many of the sorted `steps` are at most `step`. This guesses that they're spread evenly up to
// `last_step`, since each wrong turn of a binary search would wait for memory.
fn count_up_to(steps: [u32], step: u32, last_step: u32, announce: fn(Int)) -> Int {
  claim if steps.is_sorted() { result == steps.count(at => at <= step) }

  if steps.size > window {
    density = (steps.size << 24) / (Int(last_step) + 1)
    var guess = (density * step) >> 24
    for _ in 0..max_guesses {
      start = (guess - window / 2).clamp(0, steps.size - window)
      announce(start + window / 2)
      near = steps[start..start + window]
      if ((start == 0) | (near[0] <= step))
          & ((start + window == steps.size) | (step < near[window - 1])) {
        var count = u32(0)
        for at in 0..window { count += u32(near[at] <= step) }
        return start + count
      }

      guess = start + window / 2 + ((density * (Int(step) - near[window / 2])) >> 24)
    }
  }

  steps.partition_point(at => at <= step)
}
