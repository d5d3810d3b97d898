// How a store's keys, values and trie fit together, and why an edit leaves old versions alone.

part of hamt

// Each key is stored once, with the hash that `hash_of` gives it, and can be found by that.
spec fn Store.has_valid_keys(self) -> Bool {
  @keys.is_valid()
    and every number, key in @keys.by_number { @keys.hashes[number] == @hash_of(key) }
}

internal spec fn Store.key_number(self, key: K) -> u32? {
  opaque

  claim if result is some(number) {
    @keys.by_number.get(number) == key
  } else {
    not @keys.by_number.has(key)
  }

  claim if @keys.is_valid() {
    every number, other in @keys.by_number {
      if other == key { result == u32(number) }
    }
  }

  u32.of(try @keys.by_number.find(key))
}

spec fn Store.is_consistent(self) -> Bool {
  @has_valid_keys()
    and @trie.hashes == @keys.hashes
    and @values.is_counted()
    and max(@keys.size(), @values.count) < 1 << 31
}

// The drafts are open, and name only values that are stored.
spec fn Store.is_editing(self) -> Bool {
  @is_consistent()
    and @trie.is_open()
    and @trie.table.size == @keys.size()
    and every number, found in @trie.table {
      if found is some(entry) {
        entry.key_number() == number and entry.write() < @values.write_count(number)
      }
    }
}

// Where a version's root is now.
spec fn Store.root_in(self, version: Version<K, V>) -> Node {
  if version.is_plain() {
    version.root
  } else {
    @kept.moved_root(@kept.step_at(version.serial)) else version.root
  }
}

spec fn Store.sealed_entry(self, version: Version<K, V>, key: K) -> Entry? {
  @trie.entry_in(@root_in(version), try @key_number(key))
}

spec fn Store.drafted_entry(self, key: K) -> Entry? { try @trie.table.get(try @key_number(key)) }

spec fn Store.value_in(self, found: Entry?) -> V? {
  entry = try found
  @values.value_at(entry.key_number(), entry.write())
}

// Which of a key's writes a version has.
internal spec fn Store.write_in(self, version: Version<K, V>, number: Int) -> u32 {
  write_of(@trie.entry_in(@root_in(version), number))
}

spec fn Store.number_or_next(self, key: K) -> u32 { @key_number(key) else u32.wrap(@keys.size()) }

// The key's path ends at `place`, and `found` is its entry.
spec fn Store.is_located(self, key: K, hash: u32, place: Place, found: Entry?) -> Bool {
  number = @number_or_next(key)
  found == @drafted_entry(key)
    and @trie.ends_at(subtrees.full_path(number, hash), place, @trie.entry_at(place))
    and (found is none or @trie.has_key_at(number, place))
}

// This is `earlier`, with `key` under `number`, which is either the key's old one or the next one.
spec fn Store.has_interned(self, earlier: Store<K, V>, key: K, hash: u32, number: u32) -> Bool {
  @key_number(key) == number
    and @keys.hashes.get(number) == hash
    and if earlier.key_number(key) is not none {
      identical(self, earlier)
    } else {
      number == earlier.keys.size()
        and @keys.by_number == earlier.keys.by_number + [key]
        and @keys.hashes == earlier.keys.hashes + [hash]
        and @trie.table == earlier.trie.table + [none]
        and @values.has_new_key(earlier.values)
    }
}

// `change` says truly what happened to its key between two versions. A value that's new to `after`
// is the key's next write, and the key has had no other since `earlier`.
internal spec fn Store.has_made(
  self,
  earlier: Store<K, V>,
  before: Version<K, V>,
  after: Version<K, V>,
  change: Edit,
) -> Bool {
  number = change.key_number
  is_written = change.after != change.before and change.after != absent
  change.before == earlier.write_in(before, number)
    and change.after == @write_in(after, number)
    and @write_count(number) == earlier.write_count(number) + Int(is_written)
    and (not is_written or change.after == earlier.write_count(number))
}

internal spec fn Store.write_count(self, number: Int) -> Int { @values.write_count(number) }

// Since `earlier`, the store has made `after` from `before` by these edits, which each have their
// own key.
internal spec fn Store.is_step(
  self,
  earlier: Store<K, V>,
  before: Version<K, V>,
  after: Version<K, V>,
  edits: [Edit],
) -> Bool {
  @is_valid()
    and @keeps(earlier)
    and @owns(after)
    and (after.is_plain() or after == before)
    and (every at, change in edits {
      change.key_number < @keys.size()
        and @has_made(earlier, before, after, change)
        and every other in 0..at { edits[other].key_number != change.key_number }
    })
    and every number: u32 {
      (any change in edits { change.key_number == number })
        or (@write_in(after, number) == earlier.write_in(before, number)
          and @write_count(number) == earlier.write_count(number))
    }
}

// `edits` has one item for each key whose write differs between two versions, and no others.
internal spec fn Store.are_edits_between(
  self,
  edits: [Edit],
  before: Version<K, V>,
  after: Version<K, V>,
) -> Bool {
  (every change in edits {
    change.before != change.after
      and change.before == @write_in(before, change.key_number)
      and change.after == @write_in(after, change.key_number)
  })
    and every number: u32 {
      edits.count(change => change.key_number == number)
        == Int(@write_in(before, number) != @write_in(after, number))
    }
}

// A version's values follow from its writes.
internal proof fn lookup_is_by_write<K: Key + Copy + Owned, V: Owned>(
  store: Store<K, V>,
  version: Version<K, V>,
) {
  require store.is_valid(), store.owns(version)
  claim every number: u32 {
    write = store.write_in(version, number)
    (write == absent) == (store.trie.entry_in(store.root_in(version), number) is none)
      and (write == absent or write < store.write_count(number))
  }

  claim every key: K {
    if store.key_number(key) is some(number) and store.write_in(version, number) != absent {
      store.lookup(version, key) is not none
        and identical(
          store.lookup(version, key),
          store.values.value_at(number, store.write_in(version, number)),
        )
    } else {
      store.lookup(version, key) is none
    }
  }
}

// No write is ever numbered `absent`, or has the top bit that a history borrows.
internal proof fn writes_are_few<K: Key + Copy + Owned, V: Owned>(store: Store<K, V>) {
  require store.is_consistent()
  claim every number: Int { 0 <= store.write_count(number) < 1 << 31 }
}

internal proof fn key_keeps_its_number<K: Key + Copy + Owned, V: Owned>(
  earlier: Store<K, V>,
  later: Store<K, V>,
  key: K,
) {
  require earlier.keys.is_valid(),
    later.keys.is_valid(),
    later.keys.keeps(earlier.keys, earlier.keys.size())
  claim earlier.key_number(key)
    == if later.key_number(key) is some(number) and number < earlier.keys.size() {
      some(number)
    } else {
      none
    }
}

internal proof fn version_stays<K: Key + Copy + Owned, V: Owned>(
  earlier: Store<K, V>,
  later: Store<K, V>,
  version: Version<K, V>,
) {
  require earlier.is_valid(),
    later.is_consistent(),
    later.keeps_contents(earlier),
    earlier.owns(version)
  require version.is_plain() or identical(later.kept, earlier.kept)
  claim later.owns(version)
  claim every number: Int {
    later.trie.entry_in(later.root_in(version), number)
      == earlier.trie.entry_in(earlier.root_in(version), number)
  }

  claim every key: K {
    identical(later.lookup(version, key), earlier.lookup(version, key))
  }

  trie.root_stays(earlier.trie, later.trie, earlier.root_in(version))
  prove every key: K {
    later.sealed_entry(version, key) == earlier.sealed_entry(version, key)
  } by {
    key_keeps_its_number(earlier, later, key)
  }
}

// Keeping what's sealed is enough to keep every version.
internal proof fn versions_stay<K: Key + Copy + Owned, V: Owned>(
  earlier: Store<K, V>,
  later: Store<K, V>,
) {
  require earlier.is_valid(), later.is_valid(), later.keeps(earlier)
  claim later.remembers(earlier)

  prove every version: Version<K, V> {
    if earlier.owns(version) {
      later.owns(version) and every key: K {
        identical(later.lookup(version, key), earlier.lookup(version, key))
      }
    }
  } by {
    version_stays(earlier, later, version)
  }
}

proof fn one_edit_is_a_step<K: Key + Copy + Owned, V: Owned>(
  earlier: Store<K, V>,
  later: Store<K, V>,
  before: Version<K, V>,
  after: Version<K, V>,
  key: K,
  value: V?,
  change: Edit,
) {
  spec edited = change.key_number

  require earlier.is_valid(), earlier.owns(before), later.is_valid(), later.keeps(earlier)
  require after.store_id == later.id,
    after.is_plain(),
    later.trie.has_root(later.root_in(after)),
    later.key_number(key) == edited
  require change.before == earlier.write_in(before, edited),
    change.after == later.write_in(after, edited)
  require after.size()
    == before.size()
      + Int(value is not none)
      - Int(earlier.trie.entry_in(earlier.root_in(before), edited) is not none)
  require if value is none {
    later.trie.entry_in(later.root_in(after), edited) is none
  } else {
    change.after == earlier.write_count(edited)
      and identical(later.values.value_at(edited, change.after), value)
  }

  require every number in 0..later.keys.size() {
    later.write_count(number)
        == earlier.write_count(number) + Int(number == edited and value is not none)
      and (number == edited
        or later.trie.entry_in(later.root_in(after), number)
          == earlier.trie.entry_in(earlier.root_in(before), number))
  }

  claim later.is_step(earlier, before, after, [change])
  claim later.remembers(earlier) and later.is_edit(before, after, key, value)
  claim value is none or change.before != change.after

  versions_stay(earlier, later)
  version_stays(earlier, later, before)
}

proof fn no_edit_is_a_step<K: Key + Copy + Owned, V: Owned>(
  earlier: Store<K, V>,
  later: Store<K, V>,
  version: Version<K, V>,
  key: K,
) {
  require earlier.is_valid(), earlier.owns(version), later.is_valid(), later.keeps(earlier)
  require earlier.lookup(version, key) is none, identical(later.values, earlier.values)
  claim later.is_step(earlier, version, version, [])
  claim later.remembers(earlier) and later.is_edit(version, version, key, none)

  version_stays(earlier, later, version)
}
