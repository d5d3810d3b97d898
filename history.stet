// A debugger's record of one run: its variables as they stood after each step.

pub module

import ./hamt { Batch, Change, Full, Store, Version }

// Step 0 has no keys, and each call of `put`, `remove` or `record` adds one step.
pub unique type History<K: Key + Copy + Owned, V: Owned> {
  pub readonly store: Store<K, V>,
  versions: List<Version<K, V>>,
} where versions.size > 0

// The arguments are those of `Store.new`.
pub fn History.new(take hash_of: fn(K) -> u32, id: u32 = 0) -> History<K, V> {
  store = Store<K, V>.new(hash_of, id)
  first = store.empty()
  History { store, versions: [first] }
}

pub fn History.last_step(self) -> Size { @versions.size - 1 }

// The version after a step, to read from `store`.
pub fn History.at(self, step: Int) -> Version<K, V> {
  require 0 <= step <= @last_step()

  @versions[step]
}

pub fn History.put(edit self, key: K, take value: V) fails Full {
  @versions.push(@store.put(@at(@last_step()), key, value))
}

pub fn History.remove(edit self, key: K) fails Full {
  @versions.push(@store.remove(@at(@last_step()), key))
}

// Adds a step that makes any number of edits, such as a call that binds its arguments. If `change`
// fails, no step is added.
pub fn History.record<K: Key + Copy + Owned, V: Owned, E>(
  edit self,
  change: fn(edit Batch<K, V>) fails E,
) fails E {
  @versions.push(@store.batch(@at(@last_step()), change))
}

pub fn History.get(self, step: Int, key: K) -> read V? {
  require 0 <= step <= @last_step()
  from self

  @store.get(@at(step), key)
}

// What changes on the way from one step to another, which may be an earlier one.
pub fn History.changes<K: Key + Copy + Owned, V: Key + Copy + Owned>(
  self,
  start: Int,
  end: Int,
) -> List<Change<K, V>> {
  require 0 <= start <= @last_step(), 0 <= end <= @last_step()

  @store.diff(@at(start), @at(end))
}

// Returns the step that wrote the value which `key` has at `step`, or none if it has no value
// there. A write counts even if it repeated the value before it. This takes logarithmic time.
pub fn History.last_write(self, step: Int, key: K) -> Int? {
  require 0 <= step <= @last_step()

  // Each write makes its own entry, and a key never gets an old one back. So the steps that have
  // this entry are all together, and the first of them wrote it.
  entry = try @store.entry_of(@at(step), key)
  @versions[..step].partition_point(version => @store.entry_of(version, key) != entry)
}
