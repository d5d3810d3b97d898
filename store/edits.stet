// How a put or a removal finds its key in the trie, and edits it there.

part of hamt

// Like `put`, but also returns what that did to the key.
internal inline fn Store.put_and_tell(
  edit self,
  version: Version<K, V>,
  key: K,
  take value: V,
) -> (Version<K, V>, Edit) fails Full {
  spec is_fair = (old self).is_valid() and (old self).owns(version)
  claim if fails { identical(self, old self) and @is_nearly_full() }

  claim if succeeds and is_fair { @is_step(old self, version, result.0, [result.1]) }
  claim if succeeds and is_fair {
    @remembers(old self) and @is_edit(version, result.0, key, value)
  }

  claim if succeeds and is_fair {
    result.1.before != result.1.after
      and @key_number(key) == result.1.key_number
      and (result.1.before == absent or result.0.is_like(version))
  }

  root = @root_of(version)
  if not @has_room() { fail Full {} }

  @trie.open(root)
  hash = @hash_of(key)
  (place, found) = @locate(key, hash)
  if found is some(replaced) {
    entry = @values.add(replaced.key_number(), value)
    rewritten = version.edited(@trie.rewrite_and_seal(place, entry), version.entry_count)
    proof if is_fair {
      one_edit_is_a_step(
        old self,
        self,
        version,
        rewritten,
        key,
        old value,
        entry.replacing(replaced),
      )
    }

    return (rewritten, entry.replacing(replaced))
  }

  entry = @values.add(@intern(key, hash), value)
  @insert(place, entry)
  grown = version.edited(@trie.seal(), version.entry_count + 1)
  proof if is_fair {
    one_edit_is_a_step(old self, self, version, grown, key, old value, entry.insertion())
  }

  (grown, entry.insertion())
}

// Returns where a key belongs in the open trie, and its entry if it's there. That finds most keys
// without the table of their numbers.
inline fn Store.locate(edit self, key: K, hash: u32) -> (Place, Entry?) {
  proved require hash == @hash_of(key)
  claim if (old self).is_editing() { @is_editing() and @is_located(key, hash, result.0, result.1) }
  claim if (old self).is_editing() and (old @trie).is_at_rest() { @trie.is_at_rest() }

  (place, found) =
    @trie.locate(hash, () => @keys.number_or_next(key, hash), proof_only(@number_or_next(key)))
  proof if (old self).is_editing() { trie.tip_has_only_its_entry(@trie, place, found) }
  (place, if found is some(entry) and @key_of(entry) == key { entry } else { none })
}

// Returns a key's number, and gives it one if it has none.
fn Store.intern(edit self, key: K, hash: u32) -> u32 {
  proved require hash == @hash_of(key)

  claim if (old self).is_editing() and old @keys.size() + 1 < @capacity {
    @is_editing() and @has_interned(old self, key, hash, result)
  }

  @keys.number_of(key, hash) else {
    @values.add_key()
    @trie.note_key(hash)
    @keys.add(key, hash)
  }
}

fn Store.insert(edit self, place: Place, entry: Entry) {
  claim if (old @trie).is_open()
      and old @trie.hashes == @keys.hashes
      and (old @trie).lacks(entry.key_number(), place) {
    @trie.is_edited(old @trie, entry.key_number(), entry)
  }

  @trie.insert(place, entry, number => trie.path(@keys.hashes, number))
}

// Like `remove`, but also returns what that did to the key, or returns none if the key isn't there.
internal inline fn Store.remove_and_tell(
  edit self,
  version: Version<K, V>,
  key: K,
) -> (Version<K, V>, Edit)? fails Full {
  spec is_fair = (old self).is_valid() and (old self).owns(version)
  claim if fails { identical(self, old self) and @is_nearly_full() }

  claim if succeeds and is_fair {
    if result is some((after, change)) {
      @is_step(old self, version, after, [change])
        and change.before != absent
        and change.after == absent
        and @key_number(key) == change.key_number
    } else {
      @is_step(old self, version, version, [])
    }
  }

  claim if succeeds and is_fair {
    @remembers(old self)
      and @is_edit(version, if result is some((after, _)) { after } else { version }, key, none)
  }

  if not @has_room() {
    if @has(version, key) { fail Full {} }
    return none
  }

  @trie.open(@root_of(version))
  change = @remove_from_drafts(key)
  root = @trie.seal()
  proof if is_fair and change is none { no_edit_is_a_step(old self, self, version, key) }
  removal = try change
  shrunk = version.edited(root, version.entry_count - 1)
  proof if is_fair {
    one_edit_is_a_step(old self, self, version, shrunk, key, none, removal)
  }

  (shrunk, removal)
}

inline fn Store.remove_from_drafts(edit self, key: K) -> Edit? {
  claim if (old self).is_editing() {
    @is_editing() and result == (old self).drafted_entry(key).map(entry => entry.removal())
  }

  claim if (old self).is_editing() {
    if result is some(change) {
      @trie.is_edited(old @trie, change.key_number, none)
    } else {
      @trie.table == old @trie.table
    }
  }

  (place, found) = @locate(key, @hash_of(key))
  entry = try found
  @trie.remove(place)
  entry.removal()
}

inline fn Store.has_room(self) -> Bool { @has_room_within(@capacity) }

inline fn Store.has_room_within(self, capacity: Size) -> Bool {
  @trie.has_room(capacity, @batch_start is not none)
    and max(@values.count, @keys.size()) + 1 < capacity
}
