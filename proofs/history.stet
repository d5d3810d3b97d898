// Why a history's timeline and index agree with the versions in its store. A step is given here by
// its position in the timeline.

part of history

// The version that the store made at a position.
spec fn History.version_in(self, position: Int) -> Version<K, V> {
  @journal.timeline.versions.get(position) else @journal.newest()
}

spec fn History.value_in(self, position: Int, key: K) -> V? {
  @store.lookup(@version_in(position), key)
}

// The position of the step that made the write which a key has at `position`.
spec fn History.writer_in(self, position: Int, key: K) -> Int? {
  @numbered_writer_in(position, try @store.key_number(key))
}

spec fn History.numbered_writer_in(self, position: Int, number: u32) -> Int? {
  if @write_at(position, number) == absent { none } else { @first_position_with(position, number) }
}

// The history is still valid, and each position that it had in `earlier` is as it was.
spec fn History.keeps_positions(self, earlier: History<K, V>) -> Bool {
  @is_valid()
    and earlier.last_position() <= @last_position()
    and every position in 0..=earlier.last_position() {
      @version_in(position) == earlier.version_in(position) and every key: K {
        identical(@value_in(position, key), earlier.value_in(position, key))
          and @writer_in(position, key) == earlier.writer_in(position, key)
      }
    }
}

spec fn History.has_one_more_position(self, earlier: History<K, V>) -> Bool {
  @keeps_positions(earlier) and @last_position() == earlier.last_position() + 1
}

// All that the last step did was to write this value to `key`, or to remove it if that's none.
spec fn History.is_last_edit(self, key: K, value: V?) -> Bool {
  position = @last_position()
  @store.is_edit(@version_in(position - 1), @version_in(position), key, value) and every other: K {
    @writer_in(position, other)
      == if other != key {
        @writer_in(position - 1, other)
      } else if value is none {
        none
      } else {
        some(position)
      }
  }
}

spec fn History.write_at(self, position: Int, number: Int) -> u32 {
  @store.write_in(@version_in(position), number)
}

// Goes back from `position` for as long as a key has the same write.
spec fn History.first_position_with(self, position: Int, number: Int) -> Int {
  claim min(position, 0) <= result <= position
  claim every earlier in result..position {
    @write_at(earlier, number) == @write_at(position, number)
  }

  if position > 0 and @write_at(position - 1, number) == @write_at(position, number) {
    @first_position_with(position - 1, number)
  } else {
    position
  }
}

spec fn History.edits_of(self, position: Int) -> [Edit] {
  @journal.timeline.changes.get(position) else []
}

spec fn History.has_true_changes(self, position: Int) -> Bool {
  @journal.timeline.changes.get(position) is some(edits)
    and @store.are_edits_between(edits, @version_in(position - 1), @version_in(position))
}

spec fn History.has_true_timeline(self) -> Bool {
  @journal.timeline.is_valid()
    and (every position in 0..=@last_position() { @store.owns(@version_in(position)) })
    and every position in 1..=@last_position() { @has_true_changes(position) }
}

// The timeline has every kept step, and any root that the store has noted for one is right.
spec fn History.has_true_numbers(self) -> Bool {
  @store.kept.ends_by(@end_step())
    and @origin + @first_put_steps.size <= @first_step()
    and every position, version in @journal.timeline.versions {
      if @store.kept.moved_root(@origin + position) is some(root) { root == version.root_node() }
    }
}

spec fn History.is_numbered_like(self, other: History<K, V>) -> Bool {
  @origin == other.origin
    and @first_put_steps == other.first_put_steps
    and @journal.last_indexed == other.journal.last_indexed
}

// The positions that have a key's write at `position` are all together.
spec fn History.is_new_write(self, position: Int, number: u32) -> Bool {
  @write_at(position, number) == absent
    or every earlier in 0..@first_position_with(position, number) {
      @write_at(earlier, number) != @write_at(position, number)
    }
}

// A key's next write follows the one that it has now, and it never gets an old one back.
spec fn History.never_goes_back(self, number: u32) -> Bool {
  newest = @write_at(@last_position(), number)
  (newest == absent or newest + 1 == @store.write_count(number))
    and every position in 0..=@last_position() { @is_new_write(position, number) }
}

spec fn History.is_indexed(self, position: Int, number: u32) -> Bool {
  if @journal.index.live_write(number, position) is some(write) {
    write.number != absent
      and write.number == @write_at(position, number)
      and write.position == @first_position_with(position, number)
  } else {
    @write_at(position, number) == absent
  }
}

spec fn History.has_true_index(self, number: u32) -> Bool {
  end = min(@last_position(), @journal.last_indexed)
  @journal.index.is_sorted_up_to(number, end)
    and (end < @last_position() or @journal.index.write_count(number) == @store.write_count(number))
    and every position in 0..=end { @is_indexed(position, number) }
}

// Since `start`, the store has made `version` from the newest one, and nothing else has changed.
spec fn History.is_about_to_add(
  self,
  start: History<K, V>,
  version: Version<K, V>,
  edits: [Edit],
) -> Bool {
  start.is_valid()
    and @store.is_step(start.store, start.journal.newest(), version, edits)
    and identical(@journal, start.journal)
    and @is_numbered_like(start)
}

spec fn History.has_recorded(self, start: History<K, V>, version: Version<K, V>) -> Bool {
  @has_one_more_position(start)
    and @has_one_more_step(start)
    and @version_in(@last_position()) == version
    and @version_in(start.last_position()) == start.journal.newest()
}

// This has all the versions of `earlier`, and its store has kept what was sealed.
spec fn History.extends(self, earlier: History<K, V>) -> Bool {
  earlier.is_valid()
    and @store.is_valid()
    and @store.keeps(earlier.store)
    and earlier.journal.timeline.versions.is_prefix_of(@journal.timeline.versions)
}

proof fn earlier_steps_stay<K: Key + Copy + Owned, V: Owned>(
  earlier: History<K, V>,
  later: History<K, V>,
) {
  spec last = earlier.last_position()

  require later.extends(earlier)

  claim every position in 0..=last {
    later.version_in(position) == earlier.version_in(position)
      and later.store.owns(later.version_in(position))
  }

  claim every number: u32 { later.has_same_past(earlier, number) }
  claim every position in 0..=last {
    every key: K {
      identical(later.value_in(position, key), earlier.value_in(position, key))
        and later.writer_in(position, key) == earlier.writer_in(position, key)
    }
  }

  prove every position in 0..=last {
    later.version_in(position) == earlier.version_in(position)
      and later.store.owns(later.version_in(position))
      and (every number: u32 {
        later.write_at(position, number) == earlier.write_at(position, number)
      })
      and every key: K {
        identical(later.value_in(position, key), earlier.value_in(position, key))
      }
  } by {
    hamt.version_stays(earlier.store, later.store, earlier.version_in(position))
  }
}

proof fn step_can_be_recorded<K: Key + Copy + Owned, V: Owned>(
  start: History<K, V>,
  later: History<K, V>,
  version: Version<K, V>,
  edits: [Edit],
) {
  require later.is_about_to_add(start, version, edits)
  claim every change in edits { change.before == change.after or can_pack(change) }
  claim start.last_position() > start.journal.last_indexed
    or start.journal.index.can_add(start.last_position() + 1, edits)
}

proof fn one_edit_for_each_key(edits: [Edit], number: u32) {
  require every at, change in edits {
    every other in 0..at { edits[other].key_number != change.key_number }
  }

  decreases edits.size
  claim real_edits(edits).count(change => change.key_number == number) == Int(any change in edits {
    change.key_number == number and change.before != change.after
  })

  if edits.size > 0 { one_edit_for_each_key(edits[..edits.size - 1], number) }
}

proof fn step_is_recorded<K: Key + Copy + Owned, V: Owned>(
  start: History<K, V>,
  later: History<K, V>,
  version: Version<K, V>,
  edits: [Edit],
) {
  spec last = start.last_position()

  require start.is_valid(),
    later.store.is_step(start.store, start.journal.newest(), version, edits),
    later.is_numbered_like(start)
  require later.journal.timeline.has_added(start.journal.timeline, version, real_edits(edits))
  require if last < start.journal.last_indexed {
    later.journal.index.has_step(start.journal.index, u32(last + 1), edits)
  } else {
    identical(later.journal.index, start.journal.index)
  }

  claim later.has_recorded(start, version)

  earlier_steps_stay(start, later)
  prove later.last_position() == last + 1
    and later.version_in(last + 1) == version
    and start.version_in(last) == start.journal.newest()
  prove every number: u32 {
    real_edits(edits).count(change => change.key_number == number)
      == Int(later.write_at(last, number) != later.write_at(last + 1, number))
  } by {
    one_edit_for_each_key(edits, number)
  }

  prove later.store.are_edits_between(real_edits(edits), later.version_in(last), version)
  prove every position in 1..=last { later.has_true_changes(position) } by {
    changes_stay_true(start, later, position)
  }

  prove every number: u32 { later.has_moved_on(start, number) }
  prove every number: u32 { later.never_goes_back(number) } by { key_goes_on(start, later, number) }
  if last < start.journal.last_indexed {
    prove every number: u32 { later.has_true_index(number) } by {
      index_goes_on(start, later, number)
    }
  } else {
    prove every number: u32 { later.has_true_index(number) }
  }

  prove later.has_true_numbers()
  steps_keep_their_numbers(start, later)
}

proof fn steps_keep_their_numbers<K: Key + Copy + Owned, V: Owned>(
  start: History<K, V>,
  later: History<K, V>,
) {
  require start.has_true_numbers(), later.keeps_positions(start), later.is_numbered_like(start)
  require later.first_step() == start.first_step()
  claim later.remembers(start)
}

// At each position that `earlier` had, a key has the same write, from the same step.
spec fn History.has_same_past(self, earlier: History<K, V>, number: u32) -> Bool {
  every position in 0..=earlier.last_position() {
    @write_at(position, number) == earlier.write_at(position, number)
      and @first_position_with(position, number) == earlier.first_position_with(position, number)
  }
}

proof fn changes_stay_true<K: Key + Copy + Owned, V: Owned>(
  start: History<K, V>,
  later: History<K, V>,
  position: Int,
) {
  require 1 <= position <= start.last_position(), start.has_true_changes(position)
  require start.journal.timeline.changes.is_prefix_of(later.journal.timeline.changes)
  require every number: u32 { later.has_same_past(start, number) }
  claim later.has_true_changes(position)
}

proof fn key_goes_on<K: Key + Copy + Owned, V: Owned>(
  start: History<K, V>,
  later: History<K, V>,
  number: u32,
) {
  spec last = start.last_position()

  require start.is_valid(), later.last_position() == last + 1
  require later.has_same_past(start, number), later.has_moved_on(start, number)

  claim later.never_goes_back(number)

  prove start.never_goes_back(number)
  prove every position in 0..=last {
    start.write_at(position, number) == absent
      or start.write_at(position, number) < start.store.write_count(number)
  }
}

// The index has whatever the step after `start` did to a key.
spec fn History.has_indexed(self, start: History<K, V>, number: u32) -> Bool {
  position = u32.of(start.last_position() + 1) else return false
  change = Edit {
    key_number: number,
    before: start.write_at(position - 1, number),
    after: @write_at(position, number),
  }

  if change.before == change.after {
    @journal.index.has_same_positions(start.journal.index, number)
  } else {
    @journal.index.has_added(start.journal.index, position, change)
  }
}

proof fn index_goes_on<K: Key + Copy + Owned, V: Owned>(
  start: History<K, V>,
  later: History<K, V>,
  number: u32,
) {
  spec last = start.last_position()

  require later.last_position() == last + 1,
    last < start.journal.last_indexed,
    later.journal.last_indexed == start.journal.last_indexed
  require start.has_true_index(number), later.has_indexed(start, number)
  require later.has_same_past(start, number), later.has_moved_on(start, number)

  claim later.has_true_index(number)
}

// In the step after `start`, a key has kept its write, lost it, or got its next one.
spec fn History.has_moved_on(self, start: History<K, V>, number: u32) -> Bool {
  now = @write_at(start.last_position() + 1, number)
  count = start.store.write_count(number)
  if now == absent or now == start.write_at(start.last_position(), number) {
    @store.write_count(number) == count
  } else {
    now == count and @store.write_count(number) == count + 1
  }
}

proof fn lone_edit_is_last_step<K: Key + Copy + Owned, V: Owned>(
  start: History<K, V>,
  later: History<K, V>,
  key: K,
  value: V?,
  edits: [Edit],
) {
  spec last = start.last_position()
  spec before = start.journal.newest()
  spec after = later.version_in(last + 1)

  require start.is_valid(), later.has_recorded(start, after)
  require later.store.is_step(start.store, before, after, edits),
    later.store.is_edit(before, after, key, value)
  require every change in edits {
    later.store.key_number(key) == change.key_number and change.before != change.after
  }

  require value is none or edits.size > 0

  claim later.is_last_step_edit(key, value)

  hamt.version_stays(start.store, later.store, before)
  hamt.lookup_is_by_write(later.store, after)
  prove every other: K {
    if other != key and later.store.key_number(other) is some(number) {
      later.write_at(last + 1, number) == later.write_at(last, number)
    }
  }

  prove if value is not none {
    later.store.key_number(key) is some(number)
      and later.write_at(last + 1, number) != later.write_at(last, number)
  } by {
    prove later.store.has_made(start.store, before, after, edits[0])
  }

  prove later.is_last_edit(key, value)
}

// A batch that fails leaves the store with what it had, and so leaves the history as it was.
internal proof fn failed_step_leaves_nothing<K: Key + Copy + Owned, V: Owned>(
  start: History<K, V>,
  later: History<K, V>,
) {
  require start.is_valid(), later.store.is_valid(), later.has_only_what_was_in(start)
  claim later.remembers(start)

  earlier_steps_stay(start, later)
  prove every position in 1..=start.last_position() { later.has_true_changes(position) } by {
    changes_stay_true(start, later, position)
  }

  prove every number: u32 {
    later.never_goes_back(number) and later.has_true_index(number)
  } by {
    prove later.has_same_past(start, number)
      and start.never_goes_back(number)
      and start.has_true_index(number)
  }
}
