// Why the edits between two versions make an exact diff, and why applying that gives the second.

part of hamt

spec fn Store.written(self, number: u32, write: u32) -> V? {
  if write == absent { none } else { @values.value_at(number, write) }
}

spec fn Store.change_for(self, change: Edit) -> Change<K, V>? {
  number = change.key_number
  change_of(
    try @keys.by_number.get(number),
    @written(number, change.before),
    @written(number, change.after),
  )
}

internal spec fn Store.described(self, edits: [Edit]) -> [Change<K, V>] {
  last = edits.last() else return []
  earlier = @described(edits[..edits.size - 1])
  if @change_for(last) is some(change) { earlier + [change] } else { earlier }
}

proof fn entries_differ_as_writes_do<K: Key + Copy + Owned, V: Owned>(
  store: Store<K, V>,
  before: Version<K, V>,
  after: Version<K, V>,
  number: u32,
) {
  spec first = store.trie.entry_in(store.root_in(before), number)
  spec second = store.trie.entry_in(store.root_in(after), number)

  require store.is_valid(), store.owns(before), store.owns(after)

  claim (first == second) == (write_of(first) == write_of(second))
}

proof fn found_edits_are_between<K: Key + Copy + Owned, V: Owned>(
  store: Store<K, V>,
  edits: [Edit],
  before: Version<K, V>,
  after: Version<K, V>,
) {
  require store.is_valid(), store.owns(before), store.owns(after)
  require every change: Edit {
    edits.count_of(change) == Int(
      differences.differ_by(
        store.trie.entry_in(store.root_in(before), change.key_number),
        store.trie.entry_in(store.root_in(after), change.key_number),
        change,
      )
    )
  }

  claim store.are_edits_between(edits, before, after)

  prove every change in edits {
    change.before != change.after
      and change.before == store.write_in(before, change.key_number)
      and change.after == store.write_in(after, change.key_number)
  } by {
    prove edits.count_of(change) > 0
    entries_differ_as_writes_do(store, before, after, change.key_number)
  }

  prove every number: u32 {
    edits.count(change => change.key_number == number)
      == Int(store.write_in(before, number) != store.write_in(after, number))
  } by {
    only = Edit {
      key_number: number,
      before: store.write_in(before, number),
      after: store.write_in(after, number),
    }

    entries_differ_as_writes_do(store, before, after, number)
    prove edits.count(change => change.key_number == number) == edits.count_of(only)
  }
}

proof fn true_edits_make_true_changes<K: Key + Copy + Owned, V: Owned>(
  store: Store<K, V>,
  edits: [Edit],
  before: Version<K, V>,
  after: Version<K, V>,
) {
  require store.is_valid(), store.owns(before), store.owns(after)
  require every change in edits {
    change.before == store.write_in(before, change.key_number)
      and change.after == store.write_in(after, change.key_number)
  }

  decreases edits.size
  claim every change in store.described(edits) {
    key = key_in(change)
    identical(some(change), change_of(key, store.lookup(before, key), store.lookup(after, key)))
  }

  claim every key: K {
    store.described(edits).count(change => key_in(change) == key)
      == if store.key_number(key) is some(number)
          and not identical(store.lookup(before, key), store.lookup(after, key)) {
            edits.count(change => change.key_number == number)
          } else {
            0
          }
  }

  if edits.last() is some(last) {
    true_edits_make_true_changes(store, edits[..edits.size - 1], before, after)
    lookup_is_by_write(store, before)
    lookup_is_by_write(store, after)
  }
}

internal proof fn edits_make_a_diff<K: Key + Copy + Owned, V: Owned>(
  store: Store<K, V>,
  edits: [Edit],
  before: Version<K, V>,
  after: Version<K, V>,
) {
  require store.is_valid(),
    store.owns(before),
    store.owns(after),
    store.are_edits_between(edits, before, after)
  claim store.is_diff(store.described(edits), before, after)

  true_edits_make_true_changes(store, edits, before, after)
}

proof fn true_changes_lead_to_after<K: Key + Copy + Owned, V: Owned>(
  changes: [Change<K, V>],
  key: K,
  before: V?,
  after: V?,
) {
  require every change in changes {
    if key_in(change) == key { identical(some(change), change_of(key, before, after)) }
  }

  decreases changes.size
  claim identical(
    after_changes(changes, key, before),
    if changes.count(change => key_in(change) == key) > 0 { after } else { before },
  )

  if changes.size > 0 {
    true_changes_lead_to_after(changes[..changes.size - 1], key, before, after)
  }
}

// The changes in a diff turn each key's value in the first version into its value in the second.
pub proof fn diff_leads_to_after<K: Key + Copy + Owned, V: Owned>(
  store: Store<K, V>,
  changes: [Change<K, V>],
  before: Version<K, V>,
  after: Version<K, V>,
) {
  require store.is_diff(changes, before, after)
  claim every key: K {
    identical(after_changes(changes, key, store.lookup(before, key)), store.lookup(after, key))
  } by {
    true_changes_lead_to_after(changes, key, store.lookup(before, key), store.lookup(after, key))
  }
}
