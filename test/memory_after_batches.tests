// Measures the heap that a store holds after batches that fail, or that undo their own edits. That
// includes the room that `trie_bytes` leaves out.
import hamt { Batch, Store, Version }
import ./support/checks { GaveUp }
import ./support/hashings { Hashing, hash_by }
import ./support/memory { Allowance, bytes_held, bytes_left, measuring }
import ./support/pages { Frame, frame_bytes, other_bytes }

// None of the keys collide, or each does with one other, or they all do.
const collisions: List<Hashing> = [:mixed, :mixed_pairs, :constant]

fn new_store(hashing: Hashing) -> Store<Int, Int> {
  Store<Int, Int>.with_id(hash_by(_, hashing), 0)
}

test "a large batch that fails gives its memory back" {
  held = bytes_held(
    () => new_store(:mixed),
    (edit store) => {
      _ = store.batch(store.empty(), (edit batch) => {
        for key in 0..200_000 { batch.put(key, 0) }
        fail GaveUp {}
      }) catch GaveUp {} {
        store.empty()
      }
    },
  )

  expect Allowance.after_batches.covers(held, 0)
}

// The keys are those from 0 up to `count`.
fn fill(edit store: Store<Int, Int>, count: Int) -> Version<Int, Int> {
  store.batch(store.empty(), (edit batch) => for key in 0..count { batch.put(key, 0) })
}

// `churn` removes two keys and puts them back, over and over.
type Work = put | remove | put_and_remove | churn

fn Work.run(self, edit batch: Batch<Int, Int>, count: Int) {
  for n in 0..count {
    key = if self is :churn { n % 2 } else { n }
    if self is :remove | :churn { batch.remove(key) }
    if self is not :remove { batch.put(key, 1) }
    if self is :put_and_remove { batch.remove(key) }
  }
}

test "after any failed batch, a store is about as small as one that never had it" {
  (hashing, work, kept) = (each(collisions), each(Work.all), each(10, 20_000))
  held = bytes_held(
    () => new_store(hashing),
    (edit store) => {
      version = fill(edit store, kept)
      _ = store.batch(version, (edit batch) => {
        work.run(edit batch, 300_000)
        fail GaveUp {}
      }) catch GaveUp {} {
        version
      }
    },
  )

  expect Allowance.after_batches.covers(
    held,
    bytes_held(() => new_store(hashing), (edit store) => _ = fill(edit store, kept)),
  )
}

test "a sealed batch keeps nothing for the edits that it undid" {
  hashing = each(collisions)
  sizes = [4, 1_000_000].map(
    count => bytes_held(
      () => new_store(hashing),
      (edit store) => {
        _ = store.batch(fill(edit store, 2), (edit batch) => Work.churn.run(edit batch, count))
      },
    )
  )

  expect Allowance.after_batches.covers(sizes[1], sizes[0])
}

// How many values each key already has. At a power of two, the next one doubles their room.
type Kept = Int where 0 <= it <= 16

const key_count = 300

// Whatever else it does to the key, it ends by removing it.
fn use_as_scratch(edit batch: Batch<Int, Frame>, key: Int, are_puts: [Bool]) {
  for is_put in are_puts {
    if is_put { batch.put(key, Frame {}) } else { batch.remove(key) }
  }

  batch.remove(key)
}

// A long list of values may be left an eighth more room than it needs, and a few short ones more.
test "the values that batches put and remove don't add up, under old keys or new" (
  kept: Kept,
  are_puts: [Bool; 3],
  is_one_batch: Bool,
) {
  keys_per_batch = if is_one_batch { key_count } else { 1 }
  measuring(() => {
    var store = Store<Int, Frame>.with_id(hamt.hash_int, 0), version = store.empty()
    for n in 0..kept * key_count { version = store.put(version, n % key_count, Frame {}) }
    before = bytes_left()
    for first in 0..key_count by keys_per_batch {
      version = store.batch(
        version,
        (edit batch) => for key in first..first + keys_per_batch {
          use_as_scratch(edit batch, key, are_puts)
        },
      )
    }

    expect before - bytes_left() < (kept / 8 * key_count + 64) * frame_bytes + other_bytes
    expect store.entries(version).count() == 0
  })
}
