// Times cuts beside large keys and values, and fails if an answer is wrong, or if they take much
// longer than beside small ones.
import hamt
import hamt/history { History }
import ./support/checks { check, check_about_as_quick, cpu_micros }
import ./support/hashings { Hashing, hash_by }
import ./support/pages { add_empty_steps, check_last_step, page_a, page_b }

const kept_count = 40
const round_count = 300_000

type Cut = rewind | forget | both

// With `new_keys`, each step puts a key that's never been used, and removes the one before it.
type Load = no_edits | one_key | new_keys

// A key is known by its number, which comes first so that different ones are quick to tell apart.
data Padded<Padding: Key + Copy + Owned> { number: Int, padding: Padding }

fn hash_padded<Padding: Key + Copy + Owned>(key: Padded<Padding>, hashing: Hashing) -> u32 {
  hash_by(key.number, hashing)
}

// The kept keys have `padding` and `value`, and any others have `blank`.
fn time_cuts<Padding: Key + Copy + Owned, V: Copy + Owned>(
  cut: Cut,
  hashing: Hashing,
  load: Load,
  padding: Padding,
  blank: Padding,
  value: V,
) -> Int {
  var run = History<Padded<Padding>, V>.with_id(hash_padded(_, hashing), 1)
  run.put(Padded { number: 0, padding: blank }, value)  // Keys come and go before them too.
  for n in 0..kept_count { run.put(Padded { number: -1 - n, padding }, value) }
  start = cpu_micros()
  for n in 1..=round_count {
    run.record((edit batch) => match load {
      :no_edits => {}
      :one_key => batch.put(Padded { number: 0, padding: blank }, value)
      :new_keys => {
        batch.put(Padded { number: n, padding: blank }, value)
        batch.remove(Padded { number: n - 1, padding: blank })
      }
    })

    if cut is :rewind or (cut is :both and n % 3 == 0) { run.rewind_to(run.last_step() - 1) }
    if cut is not :rewind { run.forget_before(run.last_step() - 10) }
  }

  micros = cpu_micros() - start
  for n in 0..kept_count {
    key = Padded { number: -1 - n, padding }
    check(run.last_write(run.last_step(), key) == n + 2, "a kept key")
  }

  micros
}

// Each way of cutting, beside each way of being large. No step that's cut touches a large key or
// value.
fn check_every_mix() {
  (long, short) = ("x".repeat(200_000), "x".repeat(1))
  (large, small): ([u8; 65_536], [u8; 1]) = ([1; 65_536], [1])
  for cut in Cut.all {
    check_about_as_quick(
      "{cut} beside values of a fixed size",
      time_cuts(cut, :mixed, :no_edits, 0, 0, large),
      time_cuts(cut, :mixed, :no_edits, 0, 0, small),
    )

    for hashing in [Hashing.mixed, :seven_values, :constant] {
      check_about_as_quick(
        "{cut} beside keys of a fixed size, with {hashing} hashes",
        time_cuts(cut, hashing, :no_edits, large, large, 0),
        time_cuts(cut, hashing, :no_edits, small, small, 0),
      )

      for load in Load.all {
        check_about_as_quick(
          "{cut} beside long keys, with {hashing} hashes and {load}",
          time_cuts(cut, hashing, load, long, short, 0),
          time_cuts(cut, hashing, load, short, short, 0),
        )
      }
    }
  }
}

// This is a record because `stet prove` stalls on a history whose values are bare Lists.
data ListPage { bytes: List<u8> }

fn run_with_keys(count: Int, prefix: Str) -> History<Text, Int> {
  var run = History<Text, Int>.with_id(hamt.hash_text, 1)
  for n in 0..count { run.put("{prefix}{n}", n) }
  run
}

fn check_keys(run: History<Text, Int>, count: Int, prefix: Str) {
  (last, key) = (run.last_step(), "{prefix}7")
  check(run.at(last).size() == count, "the number of keys")
  check(run.get(last, key) == 7 and run.last_write(last, key) == 8, "key 7")
}

// These four return the time that their cuts and steps took.
fn rewind_beside_keys(key_size: Int) -> Int {
  prefix = "x".repeat(key_size)
  var run = run_with_keys(20, prefix)
  start = cpu_micros()
  for n in 0..1_000_000 {
    run.put("i", n)
    run.rewind_to(20)
  }

  check(run.last_step() == 20, "the last step")
  check_keys(run, 20, prefix)
  cpu_micros() - start
}

fn slide_beside_keys(key_size: Int) -> Int {
  prefix = "x".repeat(key_size)
  var run = run_with_keys(10, prefix)
  start = cpu_micros()
  for n in 0..10_000_000 {
    run.put("i", n)
    run.forget_before(run.last_step() - 1000)
  }

  check(run.first_step() == 9_999_010 and run.last_step() == 10_000_010, "the kept steps")
  check_keys(run, 11, prefix)
  cpu_micros() - start
}

fn retry_one_page<V: Equal + Copy + Owned>(kept: V, tried: V) -> Int {
  var run = History<Int, V>.with_id(hamt.hash_int, 1)
  for _ in 0..1024 { run.put(7, kept) }
  start = cpu_micros()
  for _ in 0..200_000 {
    run.put(7, tried)
    run.rewind_to(1024)
  }

  check_last_step(run, 1024, 1, kept, 1024)
  cpu_micros() - start
}

fn rewind_beside_pages<V: Equal + Copy + Owned>(page: V) -> Int {
  var run = History<Int, V>.with_id(hamt.hash_int, 1)
  for key in 0..2560 { run.put(key, page) }
  start = cpu_micros()
  for _ in 0..1_000_000 {
    add_empty_steps(edit run, 1)
    run.rewind_to(2560)
  }

  check_last_step(run, 2560, 2560, page, 8)
  cpu_micros() - start
}

// These keep the largest keys and the most pages, or retry a put where it doubles a list of pages.
fn check_worst_cases() {
  (list_a, list_b) = (ListPage { bytes: page_a[..] }, ListPage { bytes: page_b[..] })
  check_about_as_quick(
    "puts that are rewound after 1,024 pages under their key",
    retry_one_page(page_a, page_b),
    retry_one_page(list_a, list_b),
  )
  check_about_as_quick(
    "empty steps that are rewound beside 2,560 pages",
    rewind_beside_pages(page_a),
    rewind_beside_pages(list_a),
  )
  check_about_as_quick(
    "a sliding window beside ten keys of 1 MB",
    slide_beside_keys(1_000_000),
    slide_beside_keys(10),
  )
  check_about_as_quick(
    "puts that are rewound beside 20 keys of 1 MB",
    rewind_beside_keys(1_000_000),
    rewind_beside_keys(10),
  )
}

fn main() {
  check_every_mix()
  check_worst_cases()
}
