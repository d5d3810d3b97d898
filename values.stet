// Holds every value that each key has had, in a list for each key. A key that's seldom written so
// has its values close together, and they aren't scattered among those of the busy keys.

import ./renumbering { Renumbering }
import ./slots { Edit, Entry, absent }
import ./spare_room { LooseKeys, is_mostly_unused }
import ./writes { Writes }

// `is_fresh` says that the open batch made the last of `writes`. All other writes are sealed.
// `edit_at` is the key's place in the batch's edits. It's left over from an earlier batch unless
// the edit there is this key's.
internal type Column<V: Owned> {
  internal readonly writes: Writes<V> = Writes.new(),
  is_fresh: Bool = false,
  edit_at: u32 = 0,
}

// `edits` has one item for each key that the latest batch touched.
internal type Values<V: Owned> {
  internal readonly columns: List<Column<V>> = [],
  internal readonly count: Int = 0,
  internal readonly edits: List<Edit> = [],
  loose_keys: LooseKeys = LooseKeys.new(),
}
  claim every method except [truncate, drop_newest, renumber] {
    @keeps(old self, (old @columns).size)
  }

// Every value that was sealed in the first `key_count` columns of `earlier` is still sealed, and is
// the same.
internal spec fn Values.keeps(self, earlier: Values<V>, key_count: Int) -> Bool {
  key_count <= min(@columns.size, earlier.columns.size)
    and every key in 0..key_count { @columns[key].keeps(earlier.columns[key]) }
}

spec fn Column.keeps(self, earlier: Column<V>) -> Bool {
  earlier.sealed_count() <= @sealed_count()
    and every at in 0..earlier.sealed_count() { identical(@writes.all[at], earlier.writes.all[at]) }
}

spec fn Column.is_sealed_part_of(self, earlier: Column<V>) -> Bool {
  not @is_fresh
    and @edit_at == earlier.edit_at
    and identical(@writes.all, earlier.writes.all[..max(earlier.sealed_count(), 0)])
}

// At most its room differs.
internal spec fn Column.is_like(self, other: Column<V>) -> Bool {
  identical(@writes.all, other.writes.all)
    and @is_fresh == other.is_fresh
    and @edit_at == other.edit_at
}

spec fn Column.sealed_count(self) -> Int { @writes.all.size - Int(@is_fresh) }

// How many values a key has had.
internal spec fn Values.write_count(self, key: Int) -> Int {
  @columns.get(key)?.writes.all.size else 0
}

internal spec fn Values.value_at(self, key: Int, write: Int) -> V? {
  (try @columns.get(key)).writes.all.get(write)
}

internal spec fn Values.is_counted(self) -> Bool {
  @count == @columns.sum(column => column.writes.all.size)
}

internal spec fn Values.sealed_count(self, key: Int) -> Int {
  @columns.get(key)?.sealed_count() else 0
}

// What the latest batch did to a key, if it touched it.
internal spec fn Values.edit_of(self, key: Int) -> Edit? {
  change = try @edits.get((try @columns.get(key)).edit_at)
  if change.key_number == key { change } else { none }
}

// `edits` has each key at most once, and each of those keys knows its place there.
internal spec fn Values.are_edits_apart(self) -> Bool {
  every at, change in @edits {
    @columns.get(change.key_number) is some(column) and column.edit_at == at
  }
}

// Besides, it has every key with a fresh value.
internal spec fn Values.are_noted(self) -> Bool {
  @are_edits_apart() and every key, column in @columns {
    not column.is_fresh or (column.writes.all.size > 0 and @edit_of(key) is not none)
  }
}

internal spec fn Values.are_sealed(self) -> Bool {
  every column in @columns { not column.is_fresh }
}

internal fn Values.new() -> Values<V> { Values {} }

internal fn Values.get(self, entry: Entry) -> read V {
  @columns[entry.key_number()].writes.get(entry.write())
}

// `write` may be out of range.
internal inline fn Values.prefetch(self, key_number: u32, write: Int) {
  @columns[key_number].writes.prefetch(write)
}

// Makes room for the values of the next key number.
internal fn Values.add_key(edit self) {
  claim @has_new_key(old self)

  @columns.push(Column {})
}

internal spec fn Values.has_new_key(self, earlier: Values<V>) -> Bool {
  identical(self, Values { ..earlier, columns: earlier.columns + [Column<V> {}] })
}

internal inline fn Values.add(edit self, key_number: u32, take value: V) -> Entry {
  claim result.key_number() == key_number and result.write() == (old self).write_count(key_number)
  claim @count == old @count + 1 and (@is_counted() or not (old self).is_counted())
  claim @has_added(old self, key_number, value)

  edit column = @columns[key_number]
  column.writes.push(value)
  @count += 1
  Entry.new(key_number, u32(column.writes.end() - 1))
}

// This is `earlier`, with one more value for a key.
internal spec fn Values.has_added(self, earlier: Values<V>, key: Int, value: V) -> Bool {
  0 <= key < @columns.size == earlier.columns.size and every other, column in earlier.columns {
    identical(
      @columns[other].writes.all,
      if other == key { column.writes.all + [value] } else { column.writes.all },
    )
      and @columns[other].is_fresh == column.is_fresh
      and @columns[other].edit_at == column.edit_at
  }
}

internal fn Values.open_batch(edit self) { @edits.clear() }

// Every other key's values and edit are as they were in `earlier`.
internal spec fn Values.has_only_changed(self, earlier: Values<V>, key: Int) -> Bool {
  0 <= key < @columns.size == earlier.columns.size and every other in 0..@columns.size {
    other == key
      or (@columns[other].is_like(earlier.columns[other])
        and @edit_of(other) == earlier.edit_of(other))
  }
}

// The key's last write is now this fresh one, and its edit is as it was in `earlier`.
internal spec fn Values.has_fresh(
  self,
  earlier: Values<V>,
  key: Int,
  write: Int,
  value: V,
) -> Bool {
  @sealed_count(key) == write
    and @write_count(key) == write + 1
    and identical(@value_at(key, write), some(value))
    and @columns.get(key)?.edit_at == earlier.columns.get(key)?.edit_at
}

// Like `add`, for a value that the open batch can still overwrite or drop.
internal inline fn Values.add_fresh(edit self, key_number: u32, take value: V) -> Entry {
  claim result.key_number() == key_number and result.write() == (old self).write_count(key_number)
  claim @count == old @count + 1 and (@is_counted() or not (old self).is_counted())
  claim @has_only_changed(old self, key_number)
    and @has_fresh(old self, key_number, result.write(), value)

  entry = @add(key_number, value)
  @columns[key_number].is_fresh = true
  entry
}

internal fn Values.is_fresh(self, key_number: u32) -> Bool { @columns[key_number].is_fresh }

internal fn Values.overwrite_fresh(edit self, key_number: u32, take value: V) {
  require key_number < @columns.size and @is_fresh(key_number)

  claim @is_counted() or not (old self).is_counted()
  claim @has_only_changed(old self, key_number)
    and @has_fresh(old self, key_number, (old self).sealed_count(key_number), value)

  edit column = @columns[key_number]
  column.writes.drop_newest()
  column.writes.push(value)
}

internal inline fn Values.drop_fresh(edit self, key_number: u32) {
  claim @count <= old @count
    and (@is_counted() or not (old self).is_counted() or (old self).sealed_count(key_number) < 0)
  claim @columns.size == old @columns.size and every key, column in old @columns {
    if key == key_number {
      @columns[key].is_sealed_part_of(column)
    } else {
      @columns[key].is_like(column)
    }
  }

  edit column = @columns[key_number]
  if not column.is_fresh { return }

  column.writes.drop_newest()
  column.is_fresh = false
  @count -= 1
  @give_back_room(key_number)
}

// Trims a key's list after a drop. If the list may stay loose, this trims the one that makes way.
inline fn Values.give_back_room(edit self, key_number: u32) {
  claim @columns.size == old @columns.size
    and every key, column in old @columns { @columns[key].is_like(column) }
  claim @is_counted() == (old self).is_counted()

  edit writes = @columns[key_number].writes
  if not writes.may_stay_loose() { return writes.trim() }

  if @loose_keys.add(key_number) is some(other) { @columns[other].writes.trim() }
}

// Adds to what the open batch has done.
internal inline fn Values.note(edit self, change: Edit) {
  spec key = change.key_number
  claim @has_only_changed(old self, key)
    and @has_writes_of(old self)
    and @is_fresh(key) == (old self).is_fresh(key)
  claim @edit_of(key)
    == Edit { ..change, before: (old self).edit_of(key)?.before else change.before }
  claim if (old self).are_edits_apart() { @are_edits_apart() }

  at = @columns[change.key_number].edit_at
  if at < @edits.size and @edits[at].key_number == change.key_number {
    @edits[at].after = change.after
  } else {
    @columns[change.key_number].edit_at = u32(@edits.size)
    @edits.push(change)
  }
}

internal spec fn Values.has_writes_of(self, earlier: Values<V>) -> Bool {
  @columns.size == earlier.columns.size
    and (@is_counted() or not earlier.is_counted())
    and every key, column in earlier.columns {
      identical(@columns[key].writes.all, column.writes.all)
    }
}

internal fn Values.seal_batch(edit self) {
  claim @has_writes_of(old self) and (@are_sealed() or not (old self).are_noted())

  for change in @edits { @columns[change.key_number].is_fresh = false }
}

internal fn Values.abandon_batch(edit self) {
  spec is_fair = (old self).are_noted() and (old self).is_counted()
  claim @columns.size == old @columns.size and @count <= old @count
  claim if is_fair {
    @is_counted() and every key, column in old @columns { @columns[key].is_sealed_part_of(column) }
  }

  while @edits.pop() is some(change) {
    invariant if is_fair { @are_noted() and @is_counted() }
    invariant if is_fair {
      every key, column in old @columns {
        @columns[key].is_like(column) or @columns[key].is_sealed_part_of(column)
      }
    }

    @drop_fresh(change.key_number)
  }

  @edits.shrink_to_fit()
}

internal fn Values.drop_newest(edit self, key_number: u32) {
  @columns[key_number].writes.drop_newest()
  @count -= 1
  @give_back_room(key_number)
}

// It still counts toward `count`, since its number is still taken.
internal inline fn Values.drop_oldest(edit self, key_number: u32, write: u32) {
  @columns[key_number].writes.drop_oldest(write)
}

// Drops the keys that have no values left, and numbers the other keys and their values from 0.
internal fn Values.renumber(edit self) -> Renumbering {
  claim @columns.size == result.key_count

  numbers = Renumbering.new(@columns.map(column => column.writes.first() else absent))
  numbers.rearrange(edit @columns)
  @columns.shrink_to_fit()
  (@count, @edits) = (0, [])
  @loose_keys = LooseKeys.new()  // Every list is trimmed here.
  for edit column in @columns {
    column.writes.renumber()
    column.writes.trim()
    @count += column.writes.end()
  }

  numbers
}

// Forgets all but the first `key_count` keys. If that's most of them, their room is freed too.
internal fn Values.truncate(edit self, key_count: Size) {
  is_most = is_mostly_unused(key_count, @columns.size)
  for key in key_count..@columns.size { @loose_keys.remove(key) }
  @columns.truncate(key_count)
  if is_most { @columns.shrink_to_fit() }
}
