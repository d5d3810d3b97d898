// A debugger's record of one run: its variables as they stood after each step.

pub module

import ./hamt { Batch, Change, Full, Store, Version }
import ./slots { Edit, Entry }
import ./timeline { Timeline }
import ./write_index { WriteIndex }

const steps_ahead = 8

// Step 0 has no keys, and each call of `put`, `remove` or `record` adds one step.
pub unique type History<K: Key + Copy + Owned, V: Owned> {
  pub readonly store: Store<K, V>,
  timeline: Timeline<K, V>,
  index: WriteIndex,
  // Later steps are searched in the trie. Only tests lower this.
  last_indexed: u32 = u32.max_value(),
}

// These two take the arguments of `Store.new` and `Store.with_id`.
pub fn History.new(take hash_of: fn(K) -> u32, id: u32? = none) -> History<K, V> uses Random {
  History.of(Store.new(hash_of, id))
}

pub fn History.with_id(take hash_of: fn(K) -> u32, id: u32) -> History<K, V> {
  History.of(Store.with_id(hash_of, id))
}

fn History.of(take store: Store<K, V>) -> History<K, V> {
  first = store.empty()
  History { store, timeline: Timeline.new(first), index: WriteIndex.new() }
}

pub fn History.last_step(self) -> Size { @timeline.last_step() }

// The version after a step, to read from `store`.
pub fn History.at(self, step: Int) -> Version<K, V> {
  require 0 <= step <= @last_step()

  @timeline.version(step)
}

pub fn History.put(edit self, key: K, take value: V) fails Full {
  (version, change) = @store.put_and_tell(@timeline.newest, key, value)
  @add_step(version, change)
}

pub fn History.remove(edit self, key: K) fails Full {
  (version, change) =
    @store.remove_and_tell(@timeline.newest, key) else return @timeline.add(@timeline.newest, [])
  @add_step(version, change)
}

// Adds a step that makes any number of edits, such as a call that binds its arguments. If `change`
// fails, no step is added.
pub fn History.record<K: Key + Copy + Owned, V: Owned, E>(
  edit self,
  change: fn(edit Batch<K, V>) fails E,
) fails E {
  version = @store.batch(@timeline.newest, change)
  @timeline.add(version, @store.batch_edits())
  if @last_step() > @last_indexed { return }

  for made in @store.batch_edits() {
    if made.before != made.after { @index.add(u32(@last_step()), made) }
  }
}

inline fn History.add_step(edit self, version: Version<K, V>, change: Edit) {
  @timeline.add_one(version, change)
  if @last_step() <= @last_indexed { @index.add(u32(@last_step()), change) }
}

pub fn History.get(self, step: Int, key: K) -> read V? {
  require 0 <= step <= @last_step()
  from self

  if step > @last_indexed { return @store.get(@at(step), key) }

  key_number = try @store.number_of(key)
  write = try @index.write_at(key_number, u32(step), @index_end(), guess => {
    for offset in [-8, 0, 8] { @store.prefetch_value(key_number, guess + offset) }
  })

  @store.value_of(Entry.new(key_number, write.number))
}

// What changes on the way from one step to another, which may be an earlier one.
pub fn History.changes<K: Key + Copy + Owned, V: Key + Copy + Owned>(
  self,
  start: Int,
  end: Int,
) -> List<Change<K, V>> {
  require 0 <= start <= @last_step(), 0 <= end <= @last_step()

  if (start - end).abs() != 1 { return @store.diff(@at(start), @at(end)) }

  // Whoever takes one step is likely to take more.
  if @timeline.lone_edit(end + (end - start) * steps_ahead) is some(soon) {
    @store.prefetch_edit(soon)
  }

  step = max(start, end)
  if @timeline.lone_edit(step) is some(change) { return @describe(1, end < start, _ => change) }

  (first, last) = @timeline.edit_range(step)
  @describe(last - first, end < start, index => @timeline.edit_at(first + index))
}

inline fn History.describe<K: Key + Copy + Owned, V: Key + Copy + Owned>(
  self,
  count: Int,
  is_backward: Bool,
  edit_at: fn(Int) -> Edit,
) -> List<Change<K, V>> {
  @store.describe(
    count,
    index => if is_backward { edit_at(index).undoing() } else { edit_at(index) },
    (first, second) => first == second,
  )
}

// Returns the step that wrote the value which `key` has at `step`, or none if it has no value
// there. A write counts even if it repeated the value before it. This takes logarithmic time.
pub fn History.last_write(self, step: Int, key: K) -> Int? {
  require 0 <= step <= @last_step()

  if step > @last_indexed { return @last_write_by_trie(step, key) }

  key_number = try @store.number_of(key)
  Int((try @index.write_at(key_number, u32(step), @index_end(), _ => {})).step)
}

fn History.index_end(self) -> u32 { u32(min(@last_step(), @last_indexed)) }

// Each write makes its own entry, and a key never gets an old one back. So the steps that have this
// entry are all together, and the first of them wrote it.
fn History.last_write_by_trie(self, step: Int, key: K) -> Int? {
  entry = try @store.entry_of(@at(step), key)
  var low = 0, high = step
  while low < high {
    middle = (low + high) / 2
    if @store.entry_of(@at(middle), key) == entry { high = middle } else { low = middle + 1 }
  }

  low
}
