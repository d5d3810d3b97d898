// Compares the package, as its users see it, with a plain Map that's copied for every version.
import hamt { Batch, Change, Store, Version }
import random
import ./support/checks { GaveUp }
import ./support/hashings { Hashing, hash_by }

// These make paths part at each depth of the trie, or only by the keys' numbers.
type AnyDepth = Hashing
  where it is :mixed | :identity | :last_digit_only | :three_values | :constant

type Edit = put(Int, Int) | remove(Int)

// Makes a version from an earlier one, which is that many versions back, or else the first.
type Step = single(u8, Edit) | batch(u8, List<Edit>) | failed_batch(u8, List<Edit>)

data Snapshot { version: Version<Int, Int>, table: Map<Int, Int> }

// The keys are those from 0 up to `key_count`.
type World { store: Store<Int, Int>, key_count: Int, snapshots: List<Snapshot> }

fn World.new(hashing: Hashing, key_count: Int) -> World {
  store = Store<Int, Int>.new(hash_by(_, hashing))
  first = Snapshot { version: store.empty(), table: Map() }
  World { store, key_count, snapshots: [first] }
}

fn World.earlier(self, back: u8) -> Snapshot { @snapshots[max(@snapshots.size - 1 - back, 0)] }

fn World.take_step(edit self, step: Step) {
  match step {
    :single(back, change) => {
      var next = @earlier(back)
      match change {
        :put(key, value) => {
          next.version = @store.put(next.version, key.floor_mod(@key_count), value)
          next.table[key.floor_mod(@key_count)] = value
        }
        :remove(key) => {
          next.version = @store.remove(next.version, key.floor_mod(@key_count))
          _ = next.table.swap_remove(key.floor_mod(@key_count))
        }
      }

      @snapshots.push(next)
    }
    :batch(back, edits) => {
      var next = @earlier(back)
      next.version = @store.batch(next.version, (edit batch) => {
        edit_both(edit batch, edit next.table, edits, @key_count)
      })

      @snapshots.push(next)
    }
    :failed_batch(back, edits) => {
      var lost = @earlier(back)
      expect @store.batch(lost.version, (edit batch) => {
        edit_both(edit batch, edit lost.table, edits, @key_count)
        fail GaveUp {}
      }) fails GaveUp {}
    }
  }
}

fn edit_both(
  edit batch: Batch<Int, Int>,
  edit table: Map<Int, Int>,
  edits: [Edit],
  key_count: Int,
) {
  for change in edits {
    match change {
      :put(key, value) => {
        batch.put(key.floor_mod(key_count), value)
        table[key.floor_mod(key_count)] = value
      }
      :remove(key) => {
        batch.remove(key.floor_mod(key_count))
        _ = table.swap_remove(key.floor_mod(key_count))
      }
    }

    expect batch.size() == table.size
  }

  for key in 0..key_count {
    expect batch.get(key) == table.get(key) and batch.has(key) == table.has(key)
  }
}

fn World.expect_holds(self, version: Version<Int, Int>, table: Map<Int, Int>) {
  expect version.size() == table.size
  for key in 0..@key_count { expect @store.get(version, key) == table.get(key) }

  var listed = Map<Int, Int>()
  for (key, value) in @store.entries(version) {
    expect not listed.has(key)
    listed[key] = value
  }

  expect listed == table
}

fn World.expect_agreement(self) {
  for Snapshot { version, table } in @snapshots { @expect_holds(version, table) }
}

fn plain_diff(before: Map<Int, Int>, after: Map<Int, Int>) -> Set<Change<Int, Int>> {
  var changes = Set<Change<Int, Int>>()
  for key, value in before {
    match after.get(key) {
      none => changes.add(:removed(key, value))
      some(later) => if later != value { changes.add(:changed(key, value, later)) }
    }
  }

  for key, value in after {
    if not before.has(key) { changes.add(:added(key, value)) }
  }

  changes
}

fn World.expect_exact_diff(edit self, first: Int, second: Int) {
  (before, after) = (@snapshots[first], @snapshots[second])
  changes = @store.diff(before.version, after.version)
  expected = plain_diff(before.table, after.table)
  expect changes.size == expected.size and Set.of(changes) == expected

  patched = @store.apply(before.version, changes)
  @expect_holds(patched, after.table)
}

test "every version holds what a copied table would" (hashing: AnyDepth, steps: List<Step>) {
  var world = World.new(hashing, 6)
  for step in steps { world.take_step(step) }
  world.expect_agreement()
}

test "the diff of any two versions turns the first into the second" (
  hashing: AnyDepth,
  steps: List<Step>,
) {
  var world = World.new(hashing, 6)
  for step in steps { world.take_step(step) }
  for first in 0..world.snapshots.size {
    for second in 0..world.snapshots.size { world.expect_exact_diff(first, second) }
  }

  world.expect_agreement()
}

// With so few values, a key often returns to one that it had before.
fn random_edit(edit rng: random.Rng) -> Edit {
  key = rng.below(1000)
  if rng.below(3) == 0 { :remove(key) } else { :put(key, rng.below(3)) }
}

// Most steps follow the newest version, so that the maps grow.
fn random_step(edit rng: random.Rng) -> Step {
  back = if rng.below(20) == 0 { u8(rng.below(10)) } else { 0 }
  match rng.below(10) {
    0 | 1 => :batch(back, List.filled_by(rng.below(40), _ => random_edit(edit rng)))
    2 => :failed_batch(back, List.filled_by(rng.below(40), _ => random_edit(edit rng)))
    else => :single(back, random_edit(edit rng))
  }
}

// Generated lists are too short to fill a node, or to put many keys under one hash.
test "the same holds in a long run" (hashing: AnyDepth, seed: u64) {
  var world = World.new(hashing, 80), rng = random.new(seed)
  for _ in 0..200 { world.take_step(random_step(edit rng)) }
  for _ in 0..40 {
    world.expect_exact_diff(rng.below(world.snapshots.size), rng.below(world.snapshots.size))
  }

  world.expect_agreement()
}

// `get` reads the version that was last edited from the drafts, and `entries` from the sealed
// nodes.
test "a version is right as soon as a step has made it, or has failed to" (
  hashing: AnyDepth,
  seed: u64,
) {
  var rng = random.new(seed)
  var world = World.new(hashing, [4, 12, 80][rng.below(3)])
  for _ in 0..150 {
    world.take_step(random_step(edit rng))
    for back in 0..u8(2) {
      Snapshot { version, table } = world.earlier(back)
      world.expect_holds(version, table)
    }
  }
}

test "keys that come and go under one hash don't slow each other down" {
  var store = Store<Int, Int>.new(hash_by(_, :constant)), version = store.empty()
  for key in 0..30_000 {
    version = store.remove(store.put(version, key, key), key - 5)
  }

  expect version.size() == 5 and store.get(version, 29_995) == 29_995
}

fn low_bits(key: Int) -> u32 { u32.wrap(key) }

// No two of these have the same hash. But the stride is a Fibonacci number, and the table of keys
// multiplies by the golden ratio, so their searches all start close together.
test "evenly spaced keys don't slow each other down" {
  var store = Store<Int, Int>.new(low_bits), version = store.empty()
  for n in 0..200_000 { version = store.put(version, n * 832_040, n) }
  expect 200_000.all_below(n => store.get(version, n * 832_040) == n)
}

// This has more nodes than a store keeps drafts for, and than a listing or a diff reads at once.
test "the same holds for a large map" {
  var world = World.new(:mixed, 40_000)
  world.take_step(:batch(0, List.filled_by(40_000, key => Edit.put(key, 0))))
  world.take_step(:single(0, :put(7, 1)))
  world.take_step(:failed_batch(0, List.filled_by(20_000, key => Edit.remove(key))))
  world.take_step(:batch(0, List.filled_by(20_000, key => Edit.remove(key * 2))))
  world.take_step(:single(2, :remove(7)))
  world.expect_exact_diff(4, 3)
  world.expect_agreement()
}

unique type Ticket { number: Int }

test "values don't have to be copyable" {
  var store = Store<Int, Ticket>.new(hamt.hash_int)
  first = store.put(store.empty(), 1, Ticket { number: 1 })
  second = store.batch(first, (edit batch) => batch.put(1, Ticket { number: 2 }))
  expect store.get(first, 1)?.number == 1 and store.get(second, 1)?.number == 2
}
