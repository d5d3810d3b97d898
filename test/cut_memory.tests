// Measures the heap that a history holds after its cuts.
import hamt
import hamt/history { History }
import ./support/memory { Allowance, bytes_held }

type Run = History<Int, Text>

fn new_run() -> Run { Run.with_id(hamt.hash_int, 0) }

fn put_small(edit run: Run) {
  for n in 0..5000 { run.put(n % 100, "") }
}

fn put_large(edit run: Run) {
  for _ in 0..20 { run.put(0, "x".repeat(1 << 20)) }
}

test "a few large values are freed by the cut that drops them, however many small ones are kept" {
  needed = bytes_held(new_run, (edit run) => put_small(edit run))
  expect bytes_held(new_run, (edit run) => {
    put_large(edit run)
    put_small(edit run)
    put_large(edit run)
    run.forget_before(21)
    run.rewind_to(5020)
  }) < 2 * needed
}

// With `new_keys`, each step removes the key that the last one put. With `passing_keys`, each puts
// and removes 20 of its own.
type Load = busy | spread | new_keys | passing_keys | no_edits

fn Load.add_step(self, edit run: Run, n: Int) {
  match self {
    :busy => run.put(n % 3, "")
    :spread => run.put(n % 500, "")
    :new_keys => run.record((edit batch) => {
      batch.put(n, "")
      batch.remove(n - 1)
    })
    :passing_keys => run.record(
      (edit batch) => for key in 20 * n..20 * (n + 1) {
        batch.put(key, "")
        batch.remove(key)
      }
    )
    :no_edits => run.remove(-1)
  }
}

test "a window of steps takes about as much memory, however far it has moved" {
  load = each(Load.all)
  held = bytes_held(
    new_run,
    (edit run) => for n in 0..40_000 {
      load.add_step(edit run, n)
      run.forget_before(run.last_step() - 500)
    },
  )

  expect Allowance.after_cuts.covers(
    held,
    bytes_held(new_run, (edit run) => for n in 0..500 { load.add_step(edit run, n) }),
  )
}

test "steps that are rewound over and over don't add up" {
  (load, count) = (each(Load.all), each(1, 20_000))
  held = bytes_held(
    new_run,
    (edit run) => for n in 0..20_500 {
      load.add_step(edit run, n)
      if run.last_step() == 500 + count { run.rewind_to(500) }
    },
  )

  expect Allowance.after_cuts.covers(
    held,
    bytes_held(new_run, (edit run) => for n in 0..500 { load.add_step(edit run, n) }),
  )
}

test "one large step is freed, though many small ones are kept" {
  held = bytes_held(new_run, (edit run) => {
    run.record((edit batch) => for key in 0..20_000 { batch.put(key, "") })
    run.record((edit batch) => for key in 0..20_000 { batch.remove(key) })
    put_small(edit run)
    run.forget_before(2)
  })

  expect Allowance.after_cuts.covers(held, bytes_held(new_run, (edit run) => put_small(edit run)))
}

// Step 0 and the last step are the ones that the tests cut off.
fn name_middle(edit run: Run, count: Int) {
  for _ in 0..2 { run.put(0, "") }
  for n in 0..count { _ = run.name_step(1, "kept {n}") }
}

test "a dropped step's names are freed with their room, whether or not others are kept" {
  (kept, step, (count, size)) = (each(0, 100), each(0, 2), each((50_000, 1), (2, 1 << 20)))
  held = bytes_held(new_run, (edit run) => {
    name_middle(edit run, kept)
    for n in 0..count { _ = run.name_step(step, "{n}".repeat(size)) }
    run.forget_before(1)
    run.rewind_to(1)
  })

  expect Allowance.after_cuts.covers(
    held,
    bytes_held(new_run, (edit run) => name_middle(edit run, kept)),
  )
}

fn put_named(edit run: Run, n: Int) {
  run.put(n % 3, "")
  _ = run.name_step(run.last_step(), "request {n}")
}

test "named steps give their memory back when they're cut one at a time" {
  is_rewind = each(false, true)
  held = bytes_held(new_run, (edit run) => {
    for n in 0..40_000 { put_named(edit run, n) }
    for _ in 500..40_000 {
      if is_rewind {
        run.rewind_to(run.last_step() - 1)
      } else {
        run.forget_before(run.first_step() + 1)
      }
    }
  })

  expect Allowance.after_cuts.covers(
    held,
    bytes_held(new_run, (edit run) => for n in 0..500 { put_named(edit run, n) }),
  )
}
