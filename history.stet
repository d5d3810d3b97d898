// A debugger's record of one run: its variables as they stood after each step.

pub module

import ./hamt { Batch, Change, Full, Store, Version }
import ./journal { Journal }
import ./slots { Edit, Entry, Node, absent }
import ./spare_room { is_mostly_unused }
import ./step_names { StepNames }
import ./timeline { can_pack, real_edits }

part compaction, proofs/history

const steps_ahead = 8

// Step 0 has no keys, and each call of `put`, `remove` or `record` adds one step.
pub unique type History<K: Key + Copy + Owned, V: Owned> {
  pub readonly store: Store<K, V>,
  journal: Journal<K, V>,
  // The journal knows a step by its position, which is its number minus this. A compaction changes
  // it.
  origin: Int = 0,
  // A compaction begins with a put for each variable. These are the steps that really wrote them.
  first_put_steps: List<Int> = [],
  names: StepNames = StepNames.new(),
  waste: Waste = Waste {},
}
  claim every pub method except [name_step, rewind_to, forget_before] {
    identical(@names, old @names)
  }

// These two take the arguments of `Store.new` and `Store.with_id`.
pub fn History.new(take hash_of: fn(K) -> u32, id: u32? = none) -> History<K, V> uses Random {
  claim result.is_valid() and result.is_new()

  History.of(Store.new(hash_of, id))
}

pub fn History.with_id(take hash_of: fn(K) -> u32, id: u32) -> History<K, V> {
  claim result.is_valid() and result.is_new()

  History.of(Store.with_id(hash_of, id))
}

fn History.of(take store: Store<K, V>) -> History<K, V> {
  claim if store.is_valid() and store.is_new() { result.is_valid() and result.is_new() }

  first = store.empty()
  History { store, journal: Journal.new(first) }
}

pub fn History.first_step(self) -> Size { @store.kept.first }

pub fn History.last_step(self) -> Size { @origin + @last_position() }

// The version after a step, to read from `store`.
pub fn History.at(self, step: Int) -> Version<K, V> {
  require @first_step() <= step <= @last_step()

  claim if @is_valid() {
    @store.owns(result)
      and result.size() == @version_at(step).size()
      and every key: K { identical(@store.lookup(result, key), @lookup(step, key)) }
  }

  current = @journal.timeline.version(@position_of(step))
  version = current.with_serial(@store.kept.serial_of(step))
  proof if @is_valid() { hamt.stand_in_holds_the_same(@store, version, step, current) }
  version
}

pub fn History.put(edit self, key: K, take value: V) fails Full {
  spec is_fair = (old self).is_valid()
  claim if fails { identical(self, old self) and @store.is_nearly_full() }
  claim if succeeds and is_fair {
    @has_one_more_step(old self) and @is_last_step_edit(key, value)
  }

  start: ProofOnly<History<K, V>> = proof_only(self)
  (version, change) = @store.put_and_tell(@journal.newest(), key, value)
  proof if is_fair { step_can_be_recorded(start, self, version, [change]) }
  @journal.add_step(version, :lone(change), @growth())
  proof if is_fair {
    step_is_recorded(start, self, version, [change])
    lone_edit_is_last_step(start, self, key, old value, [change])
  }
}

pub fn History.remove(edit self, key: K) fails Full {
  spec is_fair = (old self).is_valid()
  claim if fails { identical(self, old self) and @store.is_nearly_full() }
  claim if succeeds and is_fair {
    @has_one_more_step(old self) and @is_last_step_edit(key, none)
  }

  start: ProofOnly<History<K, V>> = proof_only(self)
  if @store.remove_and_tell(@journal.newest(), key) is some((version, change)) {
    proof if is_fair { step_can_be_recorded(start, self, version, [change]) }
    @journal.add_step(version, :lone(change), @growth())
    proof if is_fair {
      step_is_recorded(start, self, version, [change])
      lone_edit_is_last_step(start, self, key, none, [change])
    }
  } else {
    @journal.add_step(@journal.newest(), :listed([]), @growth())
    proof if is_fair {
      step_is_recorded(start, self, @journal.newest(), [])
      lone_edit_is_last_step(start, self, key, none, [])
    }
  }
}

// Adds a step that makes any number of edits, such as a call that binds its arguments. If `change`
// fails, no step is added.
pub fn History.record<K: Key + Copy + Owned, V: Owned, E>(
  edit self,
  change: fn(edit Batch<K, V>) fails E,
) fails E {
  start: ProofOnly<History<K, V>> = proof_only(self)
  version = @store.batch(@journal.newest(), change)
  spec is_fair = @is_about_to_add(start, version, @store.batch_edits())
  proof if is_fair {
    step_can_be_recorded(start, self, version, @store.batch_edits())
  }

  @journal.add_step(version, :listed(@store.batch_edits()), @growth())
  proof if is_fair { step_is_recorded(start, self, version, @store.batch_edits()) }
}

// Drops the steps after this one, with their names. The next that's added builds on it, and takes
// the next number.
pub fn History.rewind_to(edit self, step: Int) {
  require @first_step() <= step <= @last_step()

  claim @names.has_dropped(old @names, step + 1, (old self).end_step() + 1)

  count = @last_step() - step
  if count == 0 { return }

  for _ in 0..count { @drop_last_step() }
  @names.drop_steps(step + 1, step + 1 + count)
  @store.rewind_to(step, count)
  @waste.rewound_bytes = @store.rough_bytes() - @journal.timeline.since(@last_position()).growth
  @waste.rewinds += 1
  @compact_if_wasteful()
}

fn History.drop_last_step(edit self) {
  edits = @journal.drop_last_step()
  @store.drop_written(edits)
  @waste.items += 1 + edits.size
}

// Makes this step the first, and drops those before it, with their names. The others keep their
// numbers. Any number up to the first step does nothing, even a negative one.
pub fn History.forget_before(edit self, step: Int) {
  require step <= @last_step()

  claim @names.has_dropped(old @names, (old self).first_step(), step)

  if step <= @first_step() { return }

  for later in @first_step() + 1..=step {
    edits = @journal.timeline.edits_of(@position_of(later))
    @store.forget_replaced(edits)
    @waste.items += 1 + edits.size
  }

  @names.drop_steps(@first_step(), step)
  @store.forget_before(step)
  @compact_if_wasteful()
}

pub fn History.get(self, step: Int, key: K) -> read V? {
  require @first_step() <= step <= @last_step()
  from self
  claim if @is_valid() { identical(result, @lookup(step, key)) }

  position = @position_of(step)
  proof if @is_valid() { hamt.lookup_is_by_write(@store, @version_in(position)) }
  if not @journal.can_index(position) {
    return @store.get(@journal.timeline.version(position), key)
  }

  key_number = try @store.number_of(key)
  write = try @journal.index.write_at(key_number, u32(position), @journal.index_end(), guess => {
    for offset in [-8, 0, 8] { @store.prefetch_value(key_number, guess + offset) }
  })

  @store.value_of(Entry.new(key_number, write.number))
}

// What changes on the way from one step to another, which may be an earlier one.
pub fn History.changes<K: Key + Copy + Owned, V: Key + Copy + Owned>(
  self,
  start: Int,
  end: Int,
) -> List<Change<K, V>> {
  require @first_step() <= start <= @last_step(), @first_step() <= end <= @last_step()

  claim if @is_valid() { @store.is_diff(result, @version_at(start), @version_at(end)) }

  (before, after) = (@position_of(start), @position_of(end))
  if (before - after).abs() != 1 {
    return @store.diff(@journal.timeline.version(before), @journal.timeline.version(after))
  }

  // Whoever takes one step is likely to take more.
  if @journal.timeline.lone_edit(after + (after - before) * steps_ahead) is some(soon) {
    @store.prefetch_edit(soon)
  }

  later = max(before, after)
  if @journal.timeline.lone_edit(later) is some(change) {
    return @describe(1, end < start, _ => change, proof_only(later))
  }

  (first, last) = @journal.timeline.edit_range(later)
  @describe(
    last - first,
    end < start,
    index => @journal.timeline.edit_at(first + index),
    proof_only(later),
  )
}

inline fn History.describe<K: Key + Copy + Owned, V: Key + Copy + Owned>(
  self,
  count: Int,
  is_backward: Bool,
  edit_at: fn(Int) -> Edit,
  position: ProofOnly<Int>,
) -> List<Change<K, V>> {
  spec edits = @edits_of(position)
  spec start = if is_backward { position } else { position - 1 }
  spec end = if is_backward { position - 1 } else { position }
  spec is_fair = @is_valid()
    and 1 <= position <= @last_position()
    and count == edits.size
    and every index, change in edits {
      if edit_at(index) returns given { given == change }
    }

  claim if is_fair { @store.is_diff(result, @version_in(start), @version_in(end)) }

  spec directed = if is_backward { edits.map(change => change.undoing()) } else { edits }
  proof if is_fair {
    prove @has_true_changes(position)
    hamt.edits_make_a_diff(@store, directed, @version_in(start), @version_in(end))
  }

  @store.describe(
    count,
    index => if is_backward { edit_at(index).undoing() } else { edit_at(index) },
    (first, second) => first == second,
    proof_only(directed),
  )
}

// Returns the step that wrote the value which `key` has at `step`, or none if it has no value
// there. A write counts even if it repeated the value before it. This takes logarithmic time.
pub fn History.last_write(self, step: Int, key: K) -> Int? {
  require @first_step() <= step <= @last_step()

  claim if @is_valid() {
    result == @writer_of(step, key) and (result is none) == (@lookup(step, key) is none)
  }

  position = @position_of(step)
  proof if @is_valid() { hamt.lookup_is_by_write(@store, @version_in(position)) }
  @step_of(try @last_write_at(position, try @store.number_of(key)))
}

// Gives a step a name, which it has until a cut drops the step. If the name is in use, even for
// this step, it returns false and changes nothing.
pub fn History.name_step(edit self, step: Int, name: Str) -> Bool {
  require @first_step() <= step <= @last_step()

  claim result == ((old @names).step_of(name) is none)
  claim if result { @names.has_added(old @names, step, name) } else { identical(self, old self) }
  claim identical(self, History { ..old self, names: @names })
  claim if (old self).is_valid() { @remembers(old self) }

  @names.add(step, name)
}

pub fn History.step_named(self, name: Str) -> Int? {
  claim result == @names.step_of(name)

  @names.find(name)
}

// A step's names, in the order in which they were given.
pub fn History.names_of(self, step: Int) -> [Text] {
  require @first_step() <= step <= @last_step()

  claim result == @names.listed(step)

  @names.at(step)
}

fn History.position_of(self, step: Int) -> Int { step - @origin }

// The step whose edits are at a position.
fn History.step_of(self, position: Int) -> Int {
  @first_put_steps.get(position - 1) else (@origin + position)
}

fn History.last_position(self) -> Size { @journal.timeline.last_position() }

// The same as `last_write`, by positions and a key's number.
inline fn History.last_write_at(self, position: Int, key_number: u32) -> Int? {
  if not @journal.can_index(position) { return @last_write_by_trie(position, key_number) }
  Int(
    (try @journal.index.write_at(key_number, u32(position), @journal.index_end(), _ => {})).position
  )
}

// Each write has its own number, and a key never gets an old one back. So the steps that have this
// write are all together, and the first of them made it.
fn History.last_write_by_trie(self, position: Int, key_number: u32) -> Int? {
  spec is_fair =
    @is_valid() and 0 <= position <= @last_position() and key_number < @store.stored_key_count()
  claim if is_fair { result == @numbered_writer_in(position, key_number) }

  write = @store.find_write(@journal.timeline.version(position), key_number)
  if write == absent { return none }

  var low = 0, high = position
  while low < high {
    invariant if is_fair {
      0 <= low <= @first_position_with(position, key_number) <= high <= position
    }

    middle = (low + high) / 2
    if @store.find_write(@journal.timeline.version(middle), key_number) == write {
      high = middle
    } else {
      low = middle + 1
    }
  }

  low
}

// The history's claims are written in terms of these.

// True of a new history, and kept by each step. That a cut keeps it too is only tested.
pub spec fn History.is_valid(self) -> Bool {
  @store.is_valid()
    and @has_true_timeline()
    and @has_true_numbers()
    and every number: u32 { @never_goes_back(number) and @has_true_index(number) }
}

spec fn History.end_step(self) -> Int { @origin + @last_position() }

pub spec fn History.is_new(self) -> Bool {
  @first_step() == @end_step() == 0
    and @version_at(0).size() == 0
    and @names.is_new()
    and every key: K { @lookup(0, key) is none }
}

// The version that the store made at a step.
pub spec fn History.version_at(self, step: Int) -> Version<K, V> { @version_in(step - @origin) }

pub spec fn History.lookup(self, step: Int, key: K) -> V? { @value_in(step - @origin, key) }

// The step that made the write which a key has at `step`.
pub spec fn History.writer_of(self, step: Int, key: K) -> Int? {
  position = try @writer_in(step - @origin, key)
  @first_put_steps.get(position - 1) else (@origin + position)
}

// The history is still valid, and each step that it had in `earlier` is as it was.
pub spec fn History.remembers(self, earlier: History<K, V>) -> Bool {
  @is_valid()
    and @first_step() == earlier.first_step()
    and earlier.end_step() <= @end_step()
    and every step in @first_step()..=earlier.end_step() {
      @version_at(step) == earlier.version_at(step) and every key: K {
        identical(@lookup(step, key), earlier.lookup(step, key))
          and @writer_of(step, key) == earlier.writer_of(step, key)
      }
    }
}

pub spec fn History.has_one_more_step(self, earlier: History<K, V>) -> Bool {
  @remembers(earlier) and @end_step() == earlier.end_step() + 1
}

// It has no step, node, key or value that `earlier` didn't, and has lost none.
pub spec fn History.has_only_what_was_in(self, earlier: History<K, V>) -> Bool {
  @store.has_only_what_was_in(earlier.store)
    and identical(@journal, earlier.journal)
    and @is_numbered_like(earlier)
}

// All that the last step did was to write this value to `key`, or to remove it if that's none.
pub spec fn History.is_last_step_edit(self, key: K, value: V?) -> Bool {
  step = @end_step()
  @store.is_edit(@version_at(step - 1), @version_at(step), key, value) and every other: K {
    @writer_of(step, other)
      == if other != key {
        @writer_of(step - 1, other)
      } else if value is none {
        none
      } else {
        some(step)
      }
  }
}
