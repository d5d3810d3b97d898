// Lists the steps at which each key was written and removed, so that a history can find a key's
// value at a step without going through the trie.

import ./slots { Edit, absent }

// A search ends by counting the steps in a window of this size, all at once.
const window = 32

// After this many guesses, the steps are too uneven for guessing to pay.
const max_guesses = 4

// `writes` has the step of each of the key's values, in the store's order.
type KeySteps { writes: List<u32> = [], removals: List<u32> = [] }

internal type WriteIndex { by_key: List<KeySteps> = [] }

spec fn WriteIndex.steps_of(self, key: Int) -> KeySteps { @by_key.get(key) else KeySteps {} }

internal spec fn WriteIndex.write_count(self, key: Int) -> Int { @steps_of(key).writes.size }

// The key's lists are sorted, as the search needs, and have nothing after `last_step`.
internal spec fn WriteIndex.is_sorted_up_to(self, key: Int, last_step: Int) -> Bool {
  KeySteps { writes, removals } = @steps_of(key)
  writes.is_sorted()
    and removals.is_sorted()
    and (every step in writes { step <= last_step })
    and every step in removals { step <= last_step }
}

// The key's last write up to `step`, unless it has been removed since.
internal spec fn WriteIndex.live_write(self, key: Int, step: Int) -> Write? {
  KeySteps { writes, removals } = @steps_of(key)
  number = writes.count(at => at <= step) - 1
  written = try writes.get(number)
  if any removal in removals { written < removal <= step } { return none }
  Write { number: try u32.of(number), step: written }
}

// This is `earlier`, with what `step` did to one key.
internal spec fn WriteIndex.has_added(self, earlier: WriteIndex, step: u32, change: Edit) -> Bool {
  key = change.key_number
  made: Write? = if change.after == absent { none } else { Write { number: change.after, step } }
  @is_sorted_up_to(key, step)
    and @write_count(key) == earlier.write_count(key) + Int(made is not none)
    and every asked: u32 {
      @live_write(key, asked) == if asked < step { earlier.live_write(key, asked) } else { made }
    }
}

internal spec fn WriteIndex.has_same_steps(self, earlier: WriteIndex, key: Int) -> Bool {
  @steps_of(key) == earlier.steps_of(key)
}

// This is `earlier`, with all that `step` did.
internal spec fn WriteIndex.has_step(self, earlier: WriteIndex, step: u32, edits: [Edit]) -> Bool {
  (every change in edits {
    if change.before == change.after {
      @has_same_steps(earlier, change.key_number)
    } else {
      @has_added(earlier, step, change)
    }
  })
    and every key: u32 {
      (any change in edits { change.key_number == key }) or @has_same_steps(earlier, key)
    }
}

internal fn WriteIndex.new() -> WriteIndex {
  claim every key: u32 {
    result.is_sorted_up_to(key, 0)
      and result.write_count(key) == 0
      and result.live_write(key, 0) is none
  }

  WriteIndex {}
}

// Edits have to be added in the order of their steps.
internal inline fn WriteIndex.add(edit self, step: u32, change: Edit) {
  spec key = change.key_number
  claim every other: u32 { other == key or @has_same_steps(old self, other) }
  claim if (old self).is_sorted_up_to(key, step - 1)
      and (change.after == absent or change.after == (old self).write_count(key)) {
    @has_added(old self, step, change)
  }

  if change.key_number >= @by_key.size { @by_key.grow_to(change.key_number + 1, KeySteps {}) }

  edit steps = @by_key[change.key_number]
  if change.after == absent { steps.removals.push(step) } else { steps.writes.push(step) }
}

// Adds a batch's edits, which each have their own key.
internal inline fn WriteIndex.add_all(edit self, step: u32, edits: [Edit]) {
  spec is_fair = (old self).can_add(step, edits)
  claim if is_fair { @has_step(old self, step, edits) }

  for done, change in edits {
    invariant if is_fair { @has_step(old self, step, edits[..done]) }

    if change.before != change.after { @add(step, change) }
  }
}

// Undoes `add_all`, for the last step.
internal fn WriteIndex.remove_all(edit self, edits: [Edit]) {
  for change in edits {
    edit steps = @by_key[change.key_number]
    if change.after == absent { steps.removals.pop() } else { steps.writes.pop() }
  }
}

internal spec fn WriteIndex.can_add(self, step: Int, edits: [Edit]) -> Bool {
  every at, change in edits {
    @is_sorted_up_to(change.key_number, step - 1)
      and (change.after == absent
        or change.after == change.before
        or change.after == @write_count(change.key_number))
      and every other in 0..at { edits[other].key_number != change.key_number }
  }
}

// One of a key's values, by how many came before it, and the step that wrote it.
internal data Write { number: u32, step: u32 }

// Returns the write whose value a key has at `step`, in a history that ends at `last_step`.
// `announce` is told roughly which write that will be, before this waits for memory to find out.
internal inline fn WriteIndex.write_at(
  self,
  key_number: u32,
  step: u32,
  last_step: u32,
  announce: fn(Int),
) -> Write? {
  claim if @is_sorted_up_to(key_number, last_step) { result == @live_write(key_number, step) }

  steps = try @by_key.get(key_number)
  count = count_up_to(steps.writes, step, last_step, announce)
  if count == 0 { return none }

  write = Write { number: u32(count - 1), step: steps.writes[count - 1] }
  if steps.removals.is_empty() { return write }

  proof if steps.removals.is_sorted() { count_splits(steps.removals, write.step) }
  removal = steps.removals.get(count_up_to(steps.removals, write.step, last_step, _ => {}))
  if removal is some(at) and at <= step { none } else { write }
}

// How many of the sorted `steps` are at most `step`. This guesses that they're spread evenly up to
// `last_step`, since each wrong turn of a binary search would wait for memory.
fn count_up_to(steps: [u32], step: u32, last_step: u32, announce: fn(Int)) -> Int {
  claim if steps.is_sorted() { result == steps.count(at => at <= step) }

  if steps.size > window {
    density = (steps.size << 24) / (Int(last_step) + 1)
    var guess = (density * step) >> 24
    for _ in 0..max_guesses {
      start = (guess - window / 2).clamp(0, steps.size - window)
      announce(start + window / 2)
      near = steps[start..start + window]
      if ((start == 0) | (near[0] <= step))
          & ((start + window == steps.size) | (step < near[window - 1])) {
        var count = u32(0)
        for at in 0..window { count += u32(near[at] <= step) }
        return start + count
      }

      guess = start + window / 2 + ((density * (Int(step) - near[window / 2])) >> 24)
    }
  }

  steps.partition_point(at => at <= step)
}

proof fn count_splits(steps: [u32], step: u32) {
  require steps.is_sorted()
  claim every index, at in steps {
    (at <= step) == (index < steps.count(other => other <= step))
  }
}
