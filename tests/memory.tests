// Measures the heap that a store holds, which includes the room that `trie_bytes` leaves out.
import hamt { Batch, Full, Store, Version }
import runtime
import tasks

// The drafts that a store may keep for its next edit.
const scratch_bytes = 3 << 20

data GaveUp {}

// The bytes that a new store holds once `work` is done with it.
fn bytes_held(work: concurrent fn(edit Store<Int, Int>) fails Full) -> Int {
  tasks.isolated(limits: tasks.Limits { memory: 1 << 30 }, () => {
    var store = Store<Int, Int>.with_id(hamt.hash_int, 0)
    before = bytes_left()
    work(edit store)
    held = before - bytes_left()
    _ = store.empty()  // It mustn't be dropped before it's measured.
    held
  })
}

fn bytes_left() -> Int {
  runtime.read(:memory_left) else panic("this task has a memory limit")
}

test "a large batch that fails gives its memory back" {
  held = bytes_held((edit store) => {
    _ = store.batch(store.empty(), (edit batch) => {
      for key in 0..200_000 { batch.put(key, 0) }
      fail GaveUp {}
    }) catch GaveUp {} {
      store.empty()
    }
  })

  expect held < scratch_bytes
}
