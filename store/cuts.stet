// A store's side of its history's cuts and compactions. No user can make these calls.

part of hamt

// About what a key takes in a history, apart from any memory that it owns.
internal const key_bytes = 128

// How many keys have numbers, which includes those that have been removed from every version.
internal fn Store.stored_key_count(self) -> Size { @keys.size() }

// What its nodes and keys take.
internal inline fn Store.rough_bytes(self) -> Int { @trie_bytes() + key_bytes * @keys.size() }

internal fn Store.is_half_full(self) -> Bool { not @has_room_within(@capacity / 2) }

internal fn Store.forget_before(edit self, step: Size) { @kept.forget_before(step) }

internal fn Store.rewind_to(edit self, step: Size, count: Size) { @kept.rewind_to(step, count) }

// Frees the values that a step replaced or removed, when the step before it is forgotten.
internal fn Store.forget_replaced(edit self, edits: [Edit]) {
  for change in edits {
    if change.before != absent { @values.drop_oldest(change.key_number, change.before) }
  }
}

// Frees the values that a history's last step wrote, so that the next writes get their numbers.
internal fn Store.drop_written(edit self, edits: [Edit]) {
  for change in edits {
    if change.after != absent { @values.drop_newest(change.key_number) }
  }
}

// Whether steps whose nodes and keys need this much can be replayed. A replay can't be undone, and
// that's only an estimate, so it has to leave a quarter of the room for nodes unused.
internal fn can_replay(bytes: Int) -> Bool { bytes <= max_capacity * trie.word_bytes / 4 * 3 }

// Begins a compaction, by dropping every node, and each key that has no values left. The store has
// no version but the empty one until the kept steps have been replayed, under their new numbers.
internal fn Store.start_replay(edit self) -> Renumbering {
  require @batch_start is none

  numbers = @values.renumber()
  @keys.renumber(numbers)
  @trie = Trie.new()
  for hash in @keys.hashes { @trie.note_key(hash) }
  numbers
}

// Makes a step's edits again, with the keys and values that are already stored.
internal inline fn Store.replay(edit self, version: Version<K, V>, edits: [Edit]) -> Version<K, V> {
  var entry_count = version.entry_count
  @trie.open(version.root)
  for Edit { key_number, before, after } in edits {
    if not @trie.has_room(max_capacity, true) { panic("the kept steps fit in a new trie") }

    (place, _) = @trie.locate(@keys.hashes[key_number], () => key_number, proof_only(key_number))
    if after == absent {
      @trie.remove(place)
      entry_count -= 1
    } else if before == absent {
      @insert(place, Entry.new(key_number, after))
      entry_count += 1
    } else if edits.size == 1 {
      return version.edited(
        @trie.rewrite_and_seal(place, Entry.new(key_number, after)),
        entry_count,
      )
    } else {
      @trie.rewrite(place, Entry.new(key_number, after))
    }
  }

  version.edited(@trie.seal(), entry_count)
}

// Ends a compaction, which has given these roots to the kept steps.
internal fn Store.finish_replay(edit self, take roots: List<Node>) { @kept.move_to(roots) }
