// Times cuts beside large keys and pages, and fails if an answer is wrong, or if they take much
// longer than beside short keys, or pages that are Lists.
import hamt
import hamt/history { History }
import ./support/checks { check, check_about_as_quick, cpu_micros }
import ./support/pages { add_empty_steps, check_last_step, page_a, page_b }

// This is a record because `stet prove` stalls on a history whose values are bare Lists.
data ListPage { bytes: List<u8> }

fn run_with_keys(count: Int, prefix: Str) -> History<Text, Int> {
  var run = History<Text, Int>.with_id(hamt.hash_text, 1)
  for n in 0..count { run.put("{prefix}{n}", n) }
  run
}

fn check_keys(run: History<Text, Int>, count: Int, prefix: Str) {
  (last, key) = (run.last_step(), "{prefix}7")
  check(run.at(last).size() == count, "the number of keys")
  check(run.get(last, key) == 7 and run.last_write(last, key) == 8, "key 7")
}

// These four return the time that their cuts and steps took.
fn rewind_beside_keys(key_size: Int) -> Int {
  prefix = "x".repeat(key_size)
  var run = run_with_keys(20, prefix)
  start = cpu_micros()
  for n in 0..1_000_000 {
    run.put("i", n)
    run.rewind_to(20)
  }

  check(run.last_step() == 20, "the last step")
  check_keys(run, 20, prefix)
  cpu_micros() - start
}

fn slide_beside_keys(key_size: Int) -> Int {
  prefix = "x".repeat(key_size)
  var run = run_with_keys(10, prefix)
  start = cpu_micros()
  for n in 0..10_000_000 {
    run.put("i", n)
    run.forget_before(run.last_step() - 1000)
  }

  check(run.first_step() == 9_999_010 and run.last_step() == 10_000_010, "the kept steps")
  check_keys(run, 11, prefix)
  cpu_micros() - start
}

fn retry_one_page<V: Equal + Copy + Owned>(kept: V, tried: V) -> Int {
  var run = History<Int, V>.with_id(hamt.hash_int, 1)
  for _ in 0..1024 { run.put(7, kept) }
  start = cpu_micros()
  for _ in 0..200_000 {
    run.put(7, tried)
    run.rewind_to(1024)
  }

  check_last_step(run, 1024, 1, kept, 1024)
  cpu_micros() - start
}

fn rewind_beside_pages<V: Equal + Copy + Owned>(page: V) -> Int {
  var run = History<Int, V>.with_id(hamt.hash_int, 1)
  for key in 0..2560 { run.put(key, page) }
  start = cpu_micros()
  for _ in 0..1_000_000 {
    add_empty_steps(edit run, 1)
    run.rewind_to(2560)
  }

  check_last_step(run, 2560, 2560, page, 8)
  cpu_micros() - start
}

fn main() {
  (list_a, list_b) = (ListPage { bytes: page_a[..] }, ListPage { bytes: page_b[..] })
  check_about_as_quick(
    "puts that are rewound after 1,024 pages under their key",
    retry_one_page(page_a, page_b),
    retry_one_page(list_a, list_b),
  )
  check_about_as_quick(
    "empty steps that are rewound beside 2,560 pages",
    rewind_beside_pages(page_a),
    rewind_beside_pages(list_a),
  )
  check_about_as_quick(
    "a sliding window beside ten keys of 1 MB",
    slide_beside_keys(1_000_000),
    slide_beside_keys(10),
  )
  check_about_as_quick(
    "puts that are rewound beside 20 keys of 1 MB",
    rewind_beside_keys(1_000_000),
    rewind_beside_keys(10),
  )
}
