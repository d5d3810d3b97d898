// Holds every value that each key has had, in a list for each key. A key that's seldom written so
// has its values close together, and they aren't scattered among those of the busy keys.

import ./slots { Edit, Entry, absent }

// `edit_at` is the key's place in the batch's edits. It's left over from an earlier batch unless
// the edit there is this key's.
internal type Column<V: Owned> { internal readonly writes: List<V> = [], edit_at: u32 = 0 }

// `edits` has one item for each key that the latest batch touched. While that batch is open, a
// write that an edit ends with is fresh, and is the last of its column. All others are sealed.
internal type Values<V: Owned> {
  internal readonly columns: List<Column<V>> = [],
  internal readonly count: Size = 0,
  internal readonly edits: List<Edit> = [],
}

internal fn Values.new() -> Values<V> { Values {} }

internal fn Values.get(self, entry: Entry) -> read V {
  @columns[entry.key_number()].writes[entry.write()]
}

// `write` may be out of range.
internal inline fn Values.prefetch(self, key_number: u32, write: Int) {
  @columns[key_number].writes.prefetch(write)
}

// Makes room for the values of the next key number.
internal fn Values.add_key(edit self) { @columns.push(Column {}) }

internal inline fn Values.add(edit self, key_number: u32, take value: V) -> Entry {
  edit writes = @columns[key_number].writes
  writes.push(value)
  @count += 1
  Entry.new(key_number, u32(writes.size - 1))
}

internal fn Values.open_batch(edit self) { @edits.clear() }

fn Values.edit_at(self, key_number: u32) -> u32? {
  at = @columns[key_number].edit_at
  if at < @edits.size and @edits[at].key_number == key_number { at } else { none }
}

// Whether the open batch made an entry that its version has.
internal inline fn Values.is_fresh(self, entry: Entry) -> Bool {
  @edit_at(entry.key_number()) is not none
}

internal fn Values.overwrite(edit self, entry: Entry, take value: V) {
  @columns[entry.key_number()].writes[entry.write()] = value
}

// Adds to what the open batch has done. If that removes a fresh write, its value is dropped.
internal inline fn Values.note(edit self, change: Edit) {
  at = @edit_at(change.key_number) else return @note_first(change)
  @drop_fresh_write(@edits[at])
  @edits[at].after = change.after
}

// The same, for a key that the open batch hasn't touched before.
internal inline fn Values.note_first(edit self, change: Edit) {
  @columns[change.key_number].edit_at = u32(@edits.size)
  @edits.push(change)
}

// Drops the open batch's values, and all but the first `key_count` keys.
internal fn Values.abandon_batch(edit self, key_count: Size) {
  while @edits.pop() is some(change) { @drop_fresh_write(change) }
  @columns.truncate(key_count)
}

fn Values.drop_fresh_write(edit self, change: Edit) {
  if change.after == absent { return }

  @columns[change.key_number].writes.truncate(change.after)
  @count -= 1
}

// Every value that was sealed in `earlier` is still sealed, and is the same.
internal spec fn Values.keeps(self, is_open: Bool, earlier: Values<V>, was_open: Bool) -> Bool {
  every key in 0..earlier.columns.size {
    every at in 0..earlier.sealed_count(key, was_open) {
      key < @columns.size
        and at < @sealed_count(key, is_open)
        and identical(@columns[key].writes[at], earlier.columns[key].writes[at])
    }
  }
}

spec fn Values.sealed_count(self, key: Int, is_open: Bool) -> Int {
  @columns[key].writes.size
    - Int(is_open and @edit_at(u32(key)) is some(at) and @edits[at].after != absent)
}
