// A debugger's record of one run: its variables as they stood after each step.

pub module

import ./hamt { Batch, Change, Full, Store, Version }
import ./slots { Edit, absent }
import ./timeline { Timeline }

// Step 0 has no keys, and each call of `put`, `remove` or `record` adds one step.
pub unique type History<K: Key + Copy + Owned, V: Owned> {
  pub readonly store: Store<K, V>,
  timeline: Timeline<K, V>,
}

// The arguments are those of `Store.new`.
pub fn History.new(take hash_of: fn(K) -> u32, id: u32 = 0) -> History<K, V> {
  store = Store<K, V>.new(hash_of, id)
  first = store.empty()
  History { store, timeline: Timeline.new(first) }
}

pub fn History.last_step(self) -> Size { @timeline.last_step() }

// The version after a step, to read from `store`.
pub fn History.at(self, step: Int) -> Version<K, V> {
  require 0 <= step <= @last_step()

  @timeline.version(step)
}

pub fn History.put(edit self, key: K, take value: V) fails Full {
  (version, change) = @store.put_and_tell(@timeline.newest, key, value)
  @timeline.add_one(version, change)
}

pub fn History.remove(edit self, key: K) fails Full {
  entry = @store.entry_of(@timeline.newest, key) else return @timeline.add(@timeline.newest, [])
  version = @store.remove(@timeline.newest, key)
  @timeline.add_one(version, Edit {
    key_number: entry.key_number(),
    before: entry.write(),
    after: absent,
  })
}

// Adds a step that makes any number of edits, such as a call that binds its arguments. If `change`
// fails, no step is added.
pub fn History.record<K: Key + Copy + Owned, V: Owned, E>(
  edit self,
  change: fn(edit Batch<K, V>) fails E,
) fails E {
  version = @store.batch(@timeline.newest, change)
  @timeline.add(version, @store.batch_edits())
}

pub fn History.get(self, step: Int, key: K) -> read V? {
  require 0 <= step <= @last_step()
  from self

  @store.get(@at(step), key)
}

// What changes on the way from one step to another, which may be an earlier one.
pub fn History.changes<K: Key + Copy + Owned, V: Key + Copy + Owned>(
  self,
  start: Int,
  end: Int,
) -> List<Change<K, V>> {
  require 0 <= start <= @last_step(), 0 <= end <= @last_step()

  if (start - end).abs() != 1 { return @store.diff(@at(start), @at(end)) }

  @timeline.with_edits(
    max(start, end),
    edits => @store.describe(edits, end < start, (first, second) => first == second),
  )
}

// Returns the step that wrote the value which `key` has at `step`, or none if it has no value
// there. A write counts even if it repeated the value before it. This takes logarithmic time.
pub fn History.last_write(self, step: Int, key: K) -> Int? {
  require 0 <= step <= @last_step()

  // Each write makes its own entry, and a key never gets an old one back. So the steps that have
  // this entry are all together, and the first of them wrote it.
  entry = try @store.entry_of(@at(step), key)
  var low = 0, high = step
  while low < high {
    middle = (low + high) / 2
    if @store.entry_of(@at(middle), key) == entry { high = middle } else { low = middle + 1 }
  }

  low
}
