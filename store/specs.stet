// The terms in which the claims of a store and a batch are written. None of this is ever built.

part of hamt

// True of a new store, and of one that has only been given versions that it owns.
pub spec fn Store.is_valid(self) -> Bool {
  @is_consistent() and @batch_start is none and @trie.is_at_rest() and @values.are_sealed()
}

pub spec fn Store.is_new(self) -> Bool { @keys.size() == 0 and @kept.is_new() }

pub spec fn Store.refuses(self, version: Version<K, V>) -> Bool {
  version.store_id != @id or not (version.is_plain() or @kept.has(version.serial))
}

// True of every version that this store has made, unless its step has been dropped.
pub spec fn Store.owns(self, version: Version<K, V>) -> Bool {
  not @refuses(version) and @trie.has_root(@root_in(version)) and every number in 0..@keys.size() {
    if @trie.entry_in(@root_in(version), number) is some(entry) {
      entry.write() < @values.write_count(number)
    }
  }
}

// A key's value in a version, by the sealed nodes alone.
pub spec fn Store.lookup(self, version: Version<K, V>, key: K) -> V? {
  @value_in(@sealed_entry(version, key))
}

// The store is still valid, and each version that it had in `earlier` still holds what it did.
pub spec fn Store.remembers(self, earlier: Store<K, V>) -> Bool {
  @is_valid() and every version: Version<K, V> {
    if earlier.owns(version) {
      @owns(version) and every key: K {
        identical(@lookup(version, key), earlier.lookup(version, key))
      }
    }
  }
}

// `after` holds what `before` does, but that `key` has `value`, or is absent if that's none.
pub spec fn Store.is_edit(
  self,
  before: Version<K, V>,
  after: Version<K, V>,
  key: K,
  value: V?,
) -> Bool {
  @owns(after)
    and after.size()
      == before.size() + Int(value is not none) - Int(@lookup(before, key) is not none)
    and every other: K {
      identical(@lookup(after, other), if other == key { value } else { @lookup(before, other) })
    }
}

// The store has no node, key or value that `earlier` didn't, and has lost none.
pub spec fn Store.has_only_what_was_in(self, earlier: Store<K, V>) -> Bool {
  @keeps(earlier)
    and identical(@trie.nodes, earlier.trie.nodes)
    and @keys.size() == earlier.keys.size()
    and every number: Int { @write_count(number) == earlier.write_count(number) }
}

// True of the batch that a valid store opens on a version that it owns.
pub spec fn Batch.is_valid(self) -> Bool { @store.is_batching() }

pub spec fn Batch.lookup(self, key: K) -> V? { @store.drafted_value(key) }

// This is still the batch that `earlier` was, and has changed nothing that's sealed.
pub spec fn Batch.continues(self, earlier: Batch<K, V>) -> Bool { @store.continues(earlier.store) }

// This holds what `earlier` did, but that `key` has `value`, or is absent if that's none.
pub spec fn Batch.is_edit(self, earlier: Batch<K, V>, key: K, value: V?) -> Bool {
  @size() == earlier.size() + Int(value is not none) - Int(earlier.lookup(key) is not none)
    and every other: K {
      identical(@lookup(other), if other == key { value } else { earlier.lookup(other) })
    }
}

// `changes` has one true item for each key whose value differs between two versions, and no others.
pub spec fn Store.is_diff(
  self,
  changes: [Change<K, V>],
  before: Version<K, V>,
  after: Version<K, V>,
) -> Bool {
  (every change in changes {
    key = key_in(change)
    identical(some(change), change_of(key, @lookup(before, key), @lookup(after, key)))
  })
    and every key: K {
      changes.count(change => key_in(change) == key)
        == Int(not identical(@lookup(before, key), @lookup(after, key)))
    }
}

pub spec fn key_in<K: Key + Copy + Owned, V: Owned>(change: Change<K, V>) -> K {
  match change {
    :added(key, _) | :changed(key, _, _) | :removed(key, _) => key
  }
}

pub spec fn change_of<K: Key + Copy + Owned, V: Owned>(
  key: K,
  before: V?,
  after: V?,
) -> Change<K, V>? {
  match (before, after) {
    (none, none) => none
    (none, some(value)) => :added(key, value)
    (some(value), none) => :removed(key, value)
    (some(first), some(second)) => if identical(first, second) {
      none
    } else {
      :changed(key, first, second)
    }
  }
}

// What a key has after some changes, if it had `value` before them.
pub spec fn after_changes<K: Key + Copy + Owned, V: Owned>(
  changes: [Change<K, V>],
  key: K,
  value: V?,
) -> V? {
  last = changes.last() else return value
  match last {
    :added(changed, after) | :changed(changed, _, after) if changed == key => after
    :removed(removed, _) if removed == key => none
    else => after_changes(changes[..changes.size - 1], key, value)
  }
}

// Its keys, its values or the words of its nodes are within 500 of its capacity, which is 2^31
// outside tests. An open batch's drafts count as nodes of the largest size.
pub spec fn Store.is_nearly_full(self) -> Bool {
  words = @trie.word_count() + if @batch_start is none { 0 } else { 33 * @trie.draft_count() }
  max(words, max(@values.count, @keys.size())) + 500 > @capacity
}

pub spec fn Batch.is_nearly_full(self) -> Bool { @store.is_nearly_full() }

spec fn Store.sealed_keys(self) -> Int { @batch_start else @keys.size() }

internal spec fn Store.keeps(self, earlier: Store<K, V>) -> Bool {
  @keeps_contents(earlier) and identical(@kept, earlier.kept)
}

// Every node, key, hash and value that was sealed in `earlier` is still sealed, and is the same.
internal spec fn Store.keeps_contents(self, earlier: Store<K, V>) -> Bool {
  @trie.nodes.keeps(earlier.trie.nodes)
    and @values.keeps(earlier.values, earlier.sealed_keys())
    and earlier.sealed_keys() <= @sealed_keys()
    and @keys.keeps(earlier.keys, earlier.sealed_keys())
    and identical((@id, @hash_of), (earlier.id, earlier.hash_of))
}
