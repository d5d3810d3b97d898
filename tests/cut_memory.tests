// Measures the heap that a history holds after its cuts.
import hamt { Full }
import runtime
import tasks
import hamt/history { History }

type Run = History<Int, Text>

// The bytes that a new history holds once `work` is done with it.
fn bytes_held(work: concurrent fn(edit Run) fails Full) -> Int {
  tasks.isolated(limits: tasks.Limits { memory: 1 << 30 }, () => {
    var run = Run.with_id(hamt.hash_int, 0)
    before = bytes_left()
    work(edit run)
    held = before - bytes_left()
    _ = run.last_step()  // It mustn't be dropped before it's measured.
    held
  })
}

fn bytes_left() -> Int {
  runtime.read(:memory_left) else panic("this task has a memory limit")
}

fn put_small(edit run: Run) {
  for n in 0..5000 { run.put(n % 100, "") }
}

fn put_large(edit run: Run) {
  for _ in 0..20 { run.put(0, "x".repeat(1 << 20)) }
}

test "a few large values are freed by the cut that drops them, however many small ones are kept" {
  needed = bytes_held((edit run) => put_small(edit run))
  expect bytes_held((edit run) => {
    put_large(edit run)
    put_small(edit run)
    put_large(edit run)
    run.forget_before(21)
    run.rewind_to(5020)
  }) < 2 * needed
}
