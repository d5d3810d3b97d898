// Measures the heap that a store holds, which includes the room that `trie_bytes` leaves out.
import hamt { Batch, Full, Store, Version }
import runtime
import tasks
import ./support/checks { GaveUp }
import ./support/hashings { Hashing, hash_by }

// The drafts that a store may keep for its next edit.
const scratch_bytes = 3 << 20

// None of the keys collide, or each does with one other, or they all do.
const collisions: List<Hashing> = [:mixed, :mixed_pairs, :constant]

// The bytes that a new store holds once `work` is done with it.
fn bytes_held(hashing: Hashing, work: concurrent fn(edit Store<Int, Int>) fails Full) -> Int {
  tasks.isolated(limits: tasks.Limits { memory: 1 << 30 }, () => {
    var store = Store<Int, Int>.with_id(hash_by(_, hashing), 0)
    before = bytes_left()
    work(edit store)
    held = before - bytes_left()
    _ = store.empty()  // It mustn't be dropped before it's measured.
    held
  })
}

fn bytes_left() -> Int {
  runtime.read(:memory_left) else panic("this task has a memory limit")
}

test "a large batch that fails gives its memory back" {
  held = bytes_held(:mixed, (edit store) => {
    _ = store.batch(store.empty(), (edit batch) => {
      for key in 0..200_000 { batch.put(key, 0) }
      fail GaveUp {}
    }) catch GaveUp {} {
      store.empty()
    }
  })

  expect held < scratch_bytes
}

// The keys are those from 0 up to `count`.
fn fill(edit store: Store<Int, Int>, count: Int) -> Version<Int, Int> {
  store.batch(store.empty(), (edit batch) => for key in 0..count { batch.put(key, 0) })
}

// `churn` removes two keys and puts them back, over and over.
type Work = put | remove | put_and_remove | churn

fn Work.run(self, edit batch: Batch<Int, Int>, count: Int) {
  for n in 0..count {
    key = if self is :churn { n % 2 } else { n }
    if self is :remove | :churn { batch.remove(key) }
    if self is not :remove { batch.put(key, 1) }
    if self is :put_and_remove { batch.remove(key) }
  }
}

// Lists grow by doubling, so a store may have that much room beyond what it needs.
fn is_about_as_small(held: Int, needed: Int) -> Bool { held < 2 * needed + scratch_bytes }

test "after any failed batch, a store is about as small as one that never had it" {
  (hashing, work, kept) = (each(collisions), each(Work.all), each(10, 20_000))
  held = bytes_held(hashing, (edit store) => {
    version = fill(edit store, kept)
    _ = store.batch(version, (edit batch) => {
      work.run(edit batch, 300_000)
      fail GaveUp {}
    }) catch GaveUp {} {
      version
    }
  })

  expect is_about_as_small(held, bytes_held(hashing, (edit store) => _ = fill(edit store, kept)))
}

test "a sealed batch keeps nothing for the edits that it undid" {
  hashing = each(collisions)
  sizes = [4, 1_000_000].map(count => bytes_held(hashing, (edit store) => {
    _ = store.batch(fill(edit store, 2), (edit batch) => Work.churn.run(edit batch, count))
  }))

  expect is_about_as_small(sizes[1], sizes[0])
}
