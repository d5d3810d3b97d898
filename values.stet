// Holds every value that each key has had, in a list for each key. A key that's seldom written so
// has its values close together, and they aren't scattered among those of the busy keys.

import ./slots { Edit, Entry }

// `is_fresh` says that the open batch made the last of `writes`. All other writes are sealed.
// `edit_at` is the key's place in the batch's edits. It's left over from an earlier batch unless
// the edit there is this key's.
internal type Column<V: Owned> {
  internal readonly writes: List<V> = [],
  is_fresh: Bool = false,
  edit_at: u32 = 0,
}

// `edits` has one item for each key that the latest batch touched.
internal type Values<V: Owned> {
  internal readonly columns: List<Column<V>> = [],
  internal readonly count: Int = 0,
  internal readonly edits: List<Edit> = [],
}
  claim every method except [truncate] { @keeps(old self, (old @columns).size) }

// Every value that was sealed in the first `key_count` columns of `earlier` is still sealed, and is
// the same.
internal spec fn Values.keeps(self, earlier: Values<V>, key_count: Int) -> Bool {
  key_count <= min(@columns.size, earlier.columns.size)
    and every key in 0..key_count { @columns[key].keeps(earlier.columns[key]) }
}

spec fn Column.keeps(self, earlier: Column<V>) -> Bool {
  earlier.sealed_count() <= @sealed_count()
    and every at in 0..earlier.sealed_count() { identical(@writes[at], earlier.writes[at]) }
}

spec fn Column.sealed_count(self) -> Int { @writes.size - Int(@is_fresh) }

internal fn Values.new() -> Values<V> { Values {} }

internal fn Values.get(self, entry: Entry) -> read V {
  @columns[entry.key_number()].writes[entry.write()]
}

// `write` may be out of range.
internal inline fn Values.prefetch(self, key_number: u32, write: Int) {
  @columns[key_number].writes.prefetch(write)
}

// Makes room for the values of the next key number.
internal fn Values.add_key(edit self) { @columns.push(Column {}) }

internal inline fn Values.add(edit self, key_number: u32, take value: V) -> Entry {
  edit writes = @columns[key_number].writes
  if writes.is_empty() { writes.reserve_exact(1) }  // Many keys are only written once.
  writes.push(value)
  @count += 1
  Entry.new(key_number, u32(writes.size - 1))
}

internal fn Values.open_batch(edit self) { @edits.clear() }

// Like `add`, for a value that the open batch can still overwrite or drop.
internal inline fn Values.add_fresh(edit self, key_number: u32, take value: V) -> Entry {
  entry = @add(key_number, value)
  @columns[key_number].is_fresh = true
  entry
}

internal fn Values.is_fresh(self, key_number: u32) -> Bool { @columns[key_number].is_fresh }

internal fn Values.overwrite_fresh(edit self, key_number: u32, take value: V) {
  require key_number < @columns.size and @is_fresh(key_number)

  edit writes = @columns[key_number].writes
  writes[writes.size - 1] = value
}

internal inline fn Values.drop_fresh(edit self, key_number: u32) {
  edit column = @columns[key_number]
  if not column.is_fresh { return }

  _ = column.writes.pop()
  column.is_fresh = false
  @count -= 1
}

// Adds to what the open batch has done.
internal inline fn Values.note(edit self, change: Edit) {
  at = @columns[change.key_number].edit_at
  if at < @edits.size and @edits[at].key_number == change.key_number {
    @edits[at].after = change.after
  } else {
    @columns[change.key_number].edit_at = u32(@edits.size)
    @edits.push(change)
  }
}

internal fn Values.seal_batch(edit self) {
  for change in @edits { @columns[change.key_number].is_fresh = false }
}

internal fn Values.abandon_batch(edit self) {
  while @edits.pop() is some(change) { @drop_fresh(change.key_number) }
}

// Forgets all but the first `key_count` keys.
internal fn Values.truncate(edit self, key_count: Size) { @columns.truncate(key_count) }
