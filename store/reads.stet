// How a store finds a version's entries, and turns their numbers back into keys and values.

part of hamt

// How many values ahead of the one in use are being fetched.
const lookahead = 16

fn Store.entry_of(self, version: Version<K, V>, key: K) -> Entry? {
  claim if @is_valid() and @owns(version) { result == @sealed_entry(version, key) }

  root = @root_of(version)
  @trie.find(root, try @number_of(key), number => trie.path(@keys.hashes, number))
}

// Which of a key's writes a version has, or `absent`.
internal fn Store.find_write(self, version: Version<K, V>, key_number: u32) -> u32 {
  claim if @is_valid() and @owns(version) and key_number < @keys.size() {
    result == @write_in(version, key_number)
  }

  found = @trie.find(@root_of(version), key_number, number => trie.path(@keys.hashes, number))
  found?.write() else absent
}

internal inline fn Store.number_of(self, key: K) -> u32? {
  claim if @has_valid_keys() { result == @key_number(key) }

  @keys.number_of(key, @hash_of(key))
}

internal fn Store.value_of(self, entry: Entry) -> read V { @values.get(entry) }

internal inline fn Store.prefetch_value(self, key_number: u32, write: Int) {
  @values.prefetch(key_number, write)
}

internal inline fn Store.prefetch_edit(self, change: Edit) {
  @values.prefetch(change.key_number, change.before)
  @values.prefetch(change.key_number, change.after)
}

fn Store.key_of(self, entry: Entry) -> read K { @keys.by_number[entry.key_number()] }

fn Store.root_of(self, version: Version<K, V>) -> Node {
  claim result == @root_in(version) and not @refuses(version)

  if version.store_id != @id { panic("this version belongs to another store") }
  @kept_root(version) else panic("this version's step has been dropped")
}

inline fn Store.kept_root(self, version: Version<K, V>) -> Node? {
  if version.serial == no_step { version.root } else { @kept.root_of(version.serial, version.root) }
}

internal fn Store.edits_between(self, before: Version<K, V>, after: Version<K, V>) -> List<Edit> {
  spec is_fair = @is_valid() and @owns(before) and @owns(after)
  claim if is_fair { @are_edits_between(result, before, after) }

  edits = differences.between(
    @trie,
    @root_of(before),
    @root_of(after),
    number => trie.path(@keys.hashes, number),
  )
  proof if is_fair { found_edits_are_between(self, edits, before, after) }
  edits
}

// Looks up the keys and values of some edits, and leaves out those that come to nothing.
internal inline fn Store.describe<K: Key + Copy + Owned, V: Copy + Owned>(
  self,
  count: Int,
  edit_at: fn(Int) -> Edit,
  is_same: fn(V, V) -> Bool,
  edits: ProofOnly<List<Edit>>,
) -> List<Change<K, V>> {
  spec is_fair = count == edits.size
    and (every change in edits { change.before != change.after })
    and (every at, change in edits {
      if edit_at(at) returns given { given == change }
    })
    and every first: V {
      every second: V {
        if is_same(first, second) returns same { same == identical(first, second) }
      }
    }

  claim if is_fair { identical(result, @described(edits)) }

  var changes = List<Change<K, V>>()
  changes.reserve_exact(count)
  for at in 0..count {
    invariant if is_fair { identical(changes, @described(edits[..at])) }

    if at < count - lookahead { @prefetch_edit(edit_at(at + lookahead)) }

    Edit { key_number, before, after } = edit_at(at)
    key = @keys.by_number[key_number]
    if before == absent {
      changes.push(:added(key, @value_of(Entry.new(key_number, after))))
    } else if after == absent {
      changes.push(:removed(key, @value_of(Entry.new(key_number, before))))
    } else {
      first = @value_of(Entry.new(key_number, before))
      second = @value_of(Entry.new(key_number, after))
      if not is_same(first, second) { changes.push(:changed(key, first, second)) }
    }
  }

  changes
}
