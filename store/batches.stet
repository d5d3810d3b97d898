// How a batch is opened and edited, and then sealed or abandoned.

part of hamt

// Puts a batch's store in place of its stand-in. A caller can swap two batches that are both open.
inline fn Store.take_back(edit self, take batch: Batch<K, V>) {
  if batch.store.id != @id { panic("this batch belongs to another store") }
  self = take batch.store
}

fn Store.open_batch(edit self, version: Version<K, V>) {
  spec is_fair = (old self).is_valid() and (old self).owns(version)
  claim if is_fair { @is_batch_of(old self, version) }
  claim if is_fair {
    every key: K {
      identical(@drafted_value(key), (old self).lookup(version, key))
    }
  }

  proof if is_fair { writes_are_few(self) }
  @trie.open(@root_of(version))
  @values.open_batch()
  @batch_start = @keys.size()
}

// Returns whether the key is new to the batch's version.
fn Store.put_in_batch(edit self, key: K, take value: V) -> Bool fails Full {
  spec is_fair = (old self).is_batching()
  claim if fails { identical(self, old self) and @is_nearly_full() }
  claim if succeeds and is_fair {
    @has_drafted(old self, key, value) and result == ((old self).drafted_value(key) is none)
  }

  proof if is_fair { writes_are_few(self) }
  if not @has_room() {
    entry = @entry_in_batch(key) else fail Full {}
    if not @values.is_fresh(entry.key_number()) { fail Full {} }
  }

  hash = @hash_of(key)
  (place, found) = @locate(key, hash)
  replaced = found else {
    number = @intern(key, hash)
    prove if is_fair {
      @values.are_noted() and @trie.lacks(number, place) and not @values.is_fresh(number)
    }

    added = @values.add_fresh(number, value)
    @insert(place, added)
    @values.note(added.insertion())
    proof if is_fair {
      one_batch_edit(old self, self, key, old value, added.key_number())
    }

    return true
  }

  if @values.is_fresh(replaced.key_number()) {
    @values.overwrite_fresh(replaced.key_number(), value)  // No other version has this entry.
  } else {
    entry = @values.add_fresh(replaced.key_number(), value)
    @trie.rewrite(place, entry)
    @values.note(entry.replacing(replaced))
  }

  proof if is_fair {
    one_batch_edit(old self, self, key, old value, replaced.key_number())
  }

  false
}

// Returns whether the key was there.
fn Store.remove_in_batch(edit self, key: K) -> Bool fails Full {
  spec is_fair = (old self).is_batching()
  claim if fails { identical(self, old self) and @is_nearly_full() }
  claim if succeeds and is_fair {
    @has_drafted(old self, key, none) and result == ((old self).drafted_value(key) is not none)
  }

  proof if is_fair { writes_are_few(self) }
  if not @has_room() {
    if @entry_in_batch(key) is none { return false }
    fail Full {}
  }

  change = @remove_from_drafts(key) else return false
  @values.drop_fresh(change.key_number)
  @values.note(change)
  proof if is_fair { one_batch_edit(old self, self, key, none, change.key_number) }
  true
}

fn Store.entry_in_batch(self, key: K) -> Entry? {
  claim if @is_editing() { result == @drafted_entry(key) }

  @trie.find_in_drafts(try @number_of(key), number => trie.path(@keys.hashes, number))
}

// `start` is the store as it was when the batch was opened on `base`.
fn Store.seal_batch(
  edit self,
  start: ProofOnly<Store<K, V>>,
  base: Version<K, V>,
  entry_count: u32,
) -> Version<K, V> {
  spec is_fair = (old self).is_batch_of(start, base)
  claim result.size() == entry_count
  claim if is_fair {
    @is_step(start, base, result, @batch_edits()) and @remembers(start)
  }

  claim if is_fair {
    every key: K {
      identical(@lookup(result, key), (old self).drafted_value(key))
    }
  }

  @batch_start = none
  @values.seal_batch()
  sealed = base.edited(@trie.seal(), entry_count)
  proof if is_fair { batch_is_a_step(start, old self, self, base, sealed) }
  sealed
}

fn Store.abandon_batch(edit self, start: ProofOnly<Store<K, V>>, base: Version<K, V>) {
  spec is_fair = (old self).is_batch_of(start, base)
  claim if is_fair { @remembers(start) and @has_only_what_was_in(start) }

  key_count = @batch_start.take() else panic("a batch is open")
  @trie.abandon()
  @values.abandon_batch()
  spec dropped = @values
  @values.truncate(key_count)
  @keys.truncate(key_count)
  @trie.forget_keys(key_count)
  prove if is_fair {
    dropped.columns[key_count..].sum(column => column.writes.all.size) == 0
  }

  prove if is_fair { @is_valid() and @keeps(start) }
  proof if is_fair { versions_stay(start, self) }
}

// What the last batch did to each key that it touched.
internal fn Store.batch_edits(self) -> [Edit] { @values.edits }
