// What's true of a store while a batch is open, and why ending the batch leaves it valid.

part of hamt

spec fn Store.drafted_value(self, key: K) -> V? { @value_in(@drafted_entry(key)) }

spec fn Store.drafted_write(self, number: Int) -> u32 {
  write_of(@trie.table.get(number) else none)
}

// The write that a key had when the batch was opened.
spec fn Store.first_write(self, number: Int) -> u32 {
  @values.edit_of(number)?.before else @drafted_write(number)
}

// A key has its first write, or none, or else a fresh one, and the batch's edits say which.
spec fn Store.is_batching(self) -> Bool {
  @is_editing()
    and @batch_start is not none
    and @values.are_noted()
    and every number in 0..@keys.size() {
      (first, now, sealed) =
        (@first_write(number), @drafted_write(number), @values.sealed_count(number))
      (@values.edit_of(number)?.after else now) == now
        and (first == absent or first < sealed)
        and if sealed < @write_count(number) {
          now == sealed
        } else {
          now == absent or now == first
        }
    }
}

spec fn Store.continues(self, earlier: Store<K, V>) -> Bool {
  @is_batching()
    and @keeps(earlier)
    and @batch_start == earlier.batch_start
    and identical(@trie.nodes, earlier.trie.nodes)
    and every number: Int {
      @first_write(number) == earlier.first_write(number)
        and @values.sealed_count(number) == earlier.values.sealed_count(number)
    }
}

// The store was `start` when the open batch began on `base`.
spec fn Store.is_batch_of(self, start: Store<K, V>, base: Version<K, V>) -> Bool {
  start.is_valid()
    and start.owns(base)
    and @is_batching()
    and @keeps(start)
    and @batch_start == start.keys.size()
    and identical(@trie.nodes, start.trie.nodes)
    and every number: Int {
      @first_write(number) == start.write_in(base, number)
        and @values.sealed_count(number) == start.write_count(number)
    }
}

// Since `earlier`, the batch has only given `key` this value, or removed it if that's none.
spec fn Store.has_drafted(self, earlier: Store<K, V>, key: K, value: V?) -> Bool {
  @continues(earlier) and every other: K {
    identical(
      @drafted_value(other),
      if other == key { value } else { earlier.drafted_value(other) },
    )
  }
}

proof fn one_batch_edit<K: Key + Copy + Owned, V: Owned>(
  earlier: Store<K, V>,
  later: Store<K, V>,
  key: K,
  value: V?,
  edited: u32,
) {
  spec sealed = earlier.values.sealed_count(edited)
  spec now = if value is none { absent } else { u32.wrap(sealed) }

  require earlier.is_batching(), later.is_consistent(), later.trie.is_open(), later.keeps(earlier)
  require later.batch_start == earlier.batch_start, identical(later.trie.nodes, earlier.trie.nodes)
  require later.keys.keeps(earlier.keys, earlier.keys.size()), later.key_number(key) == edited
  require later.values.are_noted(), later.trie.table.size == later.keys.size()
  require later.values.edit_of(edited)
    == Edit { key_number: edited, before: earlier.first_write(edited), after: now }
  require later.values.sealed_count(edited) == sealed,
    later.write_count(edited) == sealed + Int(value is not none)
  require if later.trie.table[edited] is some(entry) {
    value is not none
      and entry.key_number() == edited
      and entry.write() == sealed
      and identical(later.values.value_at(edited, sealed), value)
  } else {
    value is none
  }

  require every number in 0..later.keys.size() {
    number == edited
      or (number < earlier.keys.size()
        and later.trie.table[number] == earlier.trie.table[number]
        and later.values.edit_of(number) == earlier.values.edit_of(number)
        and later.values.columns[number].is_like(earlier.values.columns[number]))
  }

  claim later.has_drafted(earlier, key, value)

  prove later.is_editing()
  prove later.is_batching()
  prove every other: K {
    identical(
      later.drafted_value(other),
      if other == key { value } else { earlier.drafted_value(other) },
    )
  }
}

proof fn batch_is_a_step<K: Key + Copy + Owned, V: Owned>(
  start: Store<K, V>,
  open: Store<K, V>,
  later: Store<K, V>,
  base: Version<K, V>,
  sealed: Version<K, V>,
) {
  require open.is_batch_of(start, base),
    later.is_valid(),
    later.keeps(open),
    identical(later.keys, open.keys)
  require later.values.has_writes_of(open.values), later.values.edits == open.values.edits
  require sealed.store_id == later.id, sealed.is_plain(), later.trie.has_root(later.root_in(sealed))
  require every number in 0..later.keys.size() {
    open.trie.table[number] == later.trie.entry_in(later.root_in(sealed), number)
  }

  claim later.is_step(start, base, sealed, later.values.edits) and later.remembers(start)
  claim every key: K {
    identical(later.lookup(sealed, key), open.drafted_value(key))
  }

  writes_are_few(open)
  prove later.keeps(start)
  versions_stay(start, later)
  prove every number: Int {
    later.write_in(sealed, number) == open.drafted_write(number)
      and later.write_count(number) == open.write_count(number)
  }

  prove every change in later.values.edits {
    open.values.edit_of(change.key_number) == change and later.has_made(start, base, sealed, change)
  }

  prove every number: u32 {
    open.values.edit_of(number) is none
      or any change in later.values.edits { change.key_number == number }
  }
}
