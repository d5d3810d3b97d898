// Measures the heap that a store holds, which includes the room that `trie_bytes` leaves out.
import hamt { Batch, Store, Version }
import ./support/checks { GaveUp }
import ./support/hashings { Hashing, hash_by }
import ./support/memory { Allowance, bytes_held }

// None of the keys collide, or each does with one other, or they all do.
const collisions: List<Hashing> = [:mixed, :mixed_pairs, :constant]

fn new_store(hashing: Hashing) -> Store<Int, Int> {
  Store<Int, Int>.with_id(hash_by(_, hashing), 0)
}

test "a large batch that fails gives its memory back" {
  held = bytes_held(
    () => new_store(:mixed),
    (edit store) => {
      _ = store.batch(store.empty(), (edit batch) => {
        for key in 0..200_000 { batch.put(key, 0) }
        fail GaveUp {}
      }) catch GaveUp {} {
        store.empty()
      }
    },
  )

  expect Allowance.after_batches.covers(held, 0)
}

// The keys are those from 0 up to `count`.
fn fill(edit store: Store<Int, Int>, count: Int) -> Version<Int, Int> {
  store.batch(store.empty(), (edit batch) => for key in 0..count { batch.put(key, 0) })
}

// `churn` removes two keys and puts them back, over and over.
type Work = put | remove | put_and_remove | churn

fn Work.run(self, edit batch: Batch<Int, Int>, count: Int) {
  for n in 0..count {
    key = if self is :churn { n % 2 } else { n }
    if self is :remove | :churn { batch.remove(key) }
    if self is not :remove { batch.put(key, 1) }
    if self is :put_and_remove { batch.remove(key) }
  }
}

test "after any failed batch, a store is about as small as one that never had it" {
  (hashing, work, kept) = (each(collisions), each(Work.all), each(10, 20_000))
  held = bytes_held(
    () => new_store(hashing),
    (edit store) => {
      version = fill(edit store, kept)
      _ = store.batch(version, (edit batch) => {
        work.run(edit batch, 300_000)
        fail GaveUp {}
      }) catch GaveUp {} {
        version
      }
    },
  )

  expect Allowance.after_batches.covers(
    held,
    bytes_held(() => new_store(hashing), (edit store) => _ = fill(edit store, kept)),
  )
}

test "a sealed batch keeps nothing for the edits that it undid" {
  hashing = each(collisions)
  sizes = [4, 1_000_000].map(
    count => bytes_held(
      () => new_store(hashing),
      (edit store) => {
        _ = store.batch(fill(edit store, 2), (edit batch) => Work.churn.run(edit batch, count))
      },
    )
  )

  expect Allowance.after_batches.covers(sizes[1], sizes[0])
}
