// Drops many pages of a fixed size, and fails if an answer is wrong, or if their memory is kept.
import hamt { Store }
import hamt/history { History }
import ./support/checks { check }
import ./support/memory { bytes_held, check_megabytes, check_peak }
import ./support/pages { Page, add_empty_steps, check_last_step, page_a, page_b }

type Run = History<Int, Page>

const idle_end = 1_000_200

fn new_run() -> Run { Run.with_id(hamt.hash_int, 1) }

fn new_store() -> Store<Int, Page> { Store<Int, Page>.with_id(hamt.hash_int, 1) }

fn fill_and_idle(edit run: Run) {
  for key in 0..200 { run.put(key, page_a) }
  add_empty_steps(edit run, 1_000_000)
}

fn rewind_each_key() {
  Console.print("1,000 puts to each of 200 pages in turn, each time rewound")
  var run = new_run()
  fill_and_idle(edit run)
  for key in 0..200 {
    for _ in 0..1000 { run.put(key, page_b) }
    run.rewind_to(idle_end)
  }

  check_last_step(run, idle_end, 200, page_a, 8)
  check_peak(100)
}

fn rewind_once(edit run: Run) {
  fill_and_idle(edit run)
  for n in 0..200_000 { run.put(n % 200, page_b) }
  run.rewind_to(idle_end)
  check_last_step(run, idle_end, 200, page_a, 8)
}

fn forget_every_page(edit run: Run) {
  for key in 0..75_000 {
    run.put(key, page_a)
    run.remove(key)
  }

  add_empty_steps(edit run, 1_000_000)
  run.forget_before(150_000)
  check(run.first_step() == 150_000 and run.last_step() == 1_150_000, "the kept steps")
  for step in 150_000..=1_150_000 { check(run.at(step).size() == 0, "an empty step") }
}

fn use_scratch_pages(edit store: Store<Int, Page>) {
  var version = store.empty()
  for key in 0..200_000 {
    version = store.batch(version, (edit batch) => {
      batch.put(key, page_a)
      batch.remove(key)
    })

    check(version.size() == 0 and not store.has(version, key), "an empty version")
  }
}

// A peak is the whole process's, so the run that checks it goes first.
fn main() {
  rewind_each_key()
  check_megabytes("200,000 puts of pages, rewound at once", bytes_held(new_run, rewind_once), 100)
  check_megabytes(
    "75,000 pages with their own keys, all forgotten",
    bytes_held(new_run, forget_every_page),
    100,
  )
  check_megabytes(
    "200,000 batches that put a page and remove it",
    bytes_held(new_store, use_scratch_pages),
    50,
  )
}
