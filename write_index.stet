// Lists the positions in the timeline at which each key was written and removed, so that a history
// can find a key's value at a step without going through the trie.

import ./slots { Edit, absent }

// A search ends by counting the positions in a window of this size, all at once.
const window = 32

// After this many guesses, the positions are too uneven for guessing to pay.
const max_guesses = 4

// `writes` has the position of each of the key's values, in the store's order.
type KeyPositions { writes: List<u32> = [], removals: List<u32> = [] }

internal type WriteIndex { by_key: List<KeyPositions> = [] }

spec fn WriteIndex.positions_of(self, key: Int) -> KeyPositions {
  @by_key.get(key) else KeyPositions {}
}

internal spec fn WriteIndex.write_count(self, key: Int) -> Int { @positions_of(key).writes.size }

// The key's lists are sorted, as the search needs, and have nothing after `last_position`.
internal spec fn WriteIndex.is_sorted_up_to(self, key: Int, last_position: Int) -> Bool {
  KeyPositions { writes, removals } = @positions_of(key)
  writes.is_sorted()
    and removals.is_sorted()
    and (every position in writes { position <= last_position })
    and every position in removals { position <= last_position }
}

// The key's last write up to `position`, unless it has been removed since.
internal spec fn WriteIndex.live_write(self, key: Int, position: Int) -> Write? {
  KeyPositions { writes, removals } = @positions_of(key)
  number = writes.count(at => at <= position) - 1
  written = try writes.get(number)
  if any removal in removals { written < removal <= position } { return none }
  Write { number: try u32.of(number), position: written }
}

// This is `earlier`, with what the step at `position` did to one key.
internal spec fn WriteIndex.has_added(
  self,
  earlier: WriteIndex,
  position: u32,
  change: Edit,
) -> Bool {
  key = change.key_number
  made: Write? = if change.after == absent {
    none
  } else {
    Write { number: change.after, position }
  }

  @is_sorted_up_to(key, position)
    and @write_count(key) == earlier.write_count(key) + Int(made is not none)
    and every asked: u32 {
      @live_write(key, asked)
        == if asked < position { earlier.live_write(key, asked) } else { made }
    }
}

internal spec fn WriteIndex.has_same_positions(self, earlier: WriteIndex, key: Int) -> Bool {
  @positions_of(key) == earlier.positions_of(key)
}

// This is `earlier`, with all that the step at `position` did.
internal spec fn WriteIndex.has_step(
  self,
  earlier: WriteIndex,
  position: u32,
  edits: [Edit],
) -> Bool {
  (every change in edits {
    if change.before == change.after {
      @has_same_positions(earlier, change.key_number)
    } else {
      @has_added(earlier, position, change)
    }
  })
    and every key: u32 {
      (any change in edits { change.key_number == key }) or @has_same_positions(earlier, key)
    }
}

internal fn WriteIndex.new() -> WriteIndex {
  claim every key: u32 {
    result.is_sorted_up_to(key, 0)
      and result.write_count(key) == 0
      and result.live_write(key, 0) is none
  }

  WriteIndex {}
}

// Edits have to be added in the order of their positions.
internal inline fn WriteIndex.add(edit self, position: u32, change: Edit) {
  spec key = change.key_number
  claim every other: u32 { other == key or @has_same_positions(old self, other) }
  claim if (old self).is_sorted_up_to(key, position - 1)
      and (change.after == absent or change.after == (old self).write_count(key)) {
    @has_added(old self, position, change)
  }

  if change.key_number >= @by_key.size { @by_key.grow_to(change.key_number + 1, KeyPositions {}) }

  edit positions = @by_key[change.key_number]
  if change.after == absent {
    positions.removals.push(position)
  } else {
    positions.writes.push(position)
  }
}

// Adds a batch's edits, which each have their own key.
internal inline fn WriteIndex.add_all(edit self, position: u32, edits: [Edit]) {
  spec is_fair = (old self).can_add(position, edits)
  claim if is_fair { @has_step(old self, position, edits) }

  for done, change in edits {
    invariant if is_fair { @has_step(old self, position, edits[..done]) }

    if change.before != change.after { @add(position, change) }
  }
}

// Undoes `add_all`, for the last step.
internal fn WriteIndex.remove_all(edit self, edits: [Edit]) {
  for change in edits {
    edit positions = @by_key[change.key_number]
    if change.after == absent { positions.removals.pop() } else { positions.writes.pop() }
  }
}

internal spec fn WriteIndex.can_add(self, position: Int, edits: [Edit]) -> Bool {
  every at, change in edits {
    @is_sorted_up_to(change.key_number, position - 1)
      and (change.after == absent
        or change.after == change.before
        or change.after == @write_count(change.key_number))
      and every other in 0..at { edits[other].key_number != change.key_number }
  }
}

// One of a key's values, by how many came before it, and the position of the step that wrote it.
internal data Write { number: u32, position: u32 }

// Returns the write whose value a key has at `position`, in a timeline that ends at
// `last_position`. `announce` is told roughly which write that will be, before this waits for
// memory to find out.
internal inline fn WriteIndex.write_at(
  self,
  key_number: u32,
  position: u32,
  last_position: u32,
  announce: fn(Int),
) -> Write? {
  claim if @is_sorted_up_to(key_number, last_position) {
    result == @live_write(key_number, position)
  }

  positions = try @by_key.get(key_number)
  count = count_up_to(positions.writes, position, last_position, announce)
  if count == 0 { return none }

  write = Write { number: u32(count - 1), position: positions.writes[count - 1] }
  if positions.removals.is_empty() { return write }

  proof if positions.removals.is_sorted() { count_splits(positions.removals, write.position) }
  removal =
    positions.removals.get(count_up_to(positions.removals, write.position, last_position, _ => {}))
  if removal is some(at) and at <= position { none } else { write }
}

// How many of the sorted `positions` are at most `position`. This guesses that they're spread
// evenly up to `last_position`, since each wrong turn of a binary search would wait for memory.
fn count_up_to(positions: [u32], position: u32, last_position: u32, announce: fn(Int)) -> Int {
  claim if positions.is_sorted() { result == positions.count(at => at <= position) }

  if positions.size > window {
    density = (positions.size << 24) / (Int(last_position) + 1)
    var guess = (density * position) >> 24
    for _ in 0..max_guesses {
      start = (guess - window / 2).clamp(0, positions.size - window)
      announce(start + window / 2)
      near = positions[start..start + window]
      if ((start == 0) | (near[0] <= position))
          & ((start + window == positions.size) | (position < near[window - 1])) {
        var count = u32(0)
        for at in 0..window { count += u32(near[at] <= position) }
        return start + count
      }

      guess = start + window / 2 + ((density * (Int(position) - near[window / 2])) >> 24)
    }
  }

  positions.partition_point(at => at <= position)
}

proof fn count_splits(positions: [u32], position: u32) {
  require positions.is_sorted()
  claim every index, at in positions {
    (at <= position) == (index < positions.count(other => other <= position))
  }
}
