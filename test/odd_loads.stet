// Times loads that are nothing like a debugger's session, and fails if an answer is wrong.
import hamt { Store }
import random
import hamt/history { History }
import ./support/checks { Mismatch, check, timed }
import ./support/hashings { hash_by }

fn run_load<E>(label: Str, is_right: fn() -> Bool fails E) fails E | Mismatch {
  check(timed(label, is_right), label)
}

fn use_tiny_store(value: Int) -> Bool {
  var store = Store<Text, Int>.new(hamt.hash_text)
  first = store.put(store.put(store.empty(), "a", value), "b", 2)
  second = store.remove(first, "b")
  store.get(second, "a") == value and store.diff(first, second) == [:removed("b", 2)]
}

// Nearly every put is to a key that hasn't been written for a long time.
fn record_wide_run() -> Bool {
  var run = History<Int, Int>.new(hamt.hash_int), rng = random.new(1)
  keys = List.filled_by(1_000_000, _ => rng.below(1_000_000))
  for index, key in keys { run.put(key, index) }
  1_000_000.all_below(index => run.get(index + 1, keys[index]) == index)
}

fn fill_in_one_batch() -> Bool {
  var store = Store<Int, Int>.new(hamt.hash_int)
  version = store.batch(store.empty(), (edit batch) => for n in 0..1_000_000 { batch.put(n, -n) })
  1_000_000.all_below(n => store.get(version, n) == -n)
}

fn edit_old_versions() -> Bool {
  var store = Store<Int, Int>.new(hamt.hash_int)
  var rng = random.new(1)
  var versions = List.filled(1, store.empty())
  versions[0] = store.batch(versions[0], (edit batch) => for n in 0..5000 { batch.put(n, 0) })
  for n in 1..1_000_000 {
    versions.push(store.put(versions[rng.below(n)], n % 5000, n))
  }

  1_000_000.all_below(n => store.get(versions[n], n % 5000) == n)
}

// Each key is removed again after 500 more have been added.
fn churn_colliding_keys() -> Bool {
  var store = Store<Int, Int>.new(hash_by(_, :constant)), version = store.empty()
  for n in 0..100_000 { version = store.remove(store.put(version, n, n), n - 500) }
  version.size() == 500 and store.get(version, 99_500) == 99_500
}

// This is what stepping back costs a caller that keeps its own versions, with no History.
fn diff_neighbors() -> Bool {
  var store = Store<Int, Int>.new(hamt.hash_int)
  var rng = random.new(1)
  var versions = List.filled(1, store.empty())
  for n in 0..1_000_000 { versions.push(store.put(versions[n], rng.below(5000), n)) }
  1_000_000.all_below(n => store.diff(versions[n + 1], versions[n]).size == 1)
}

fn main() {
  run_load("200,000 stores of two keys", () => 200_000.all_below(use_tiny_store))
  run_load("a history of a million puts to a million keys", record_wide_run)
  run_load("a million keys in one batch", fill_in_one_batch)
  run_load("a million edits to random old versions", edit_old_versions)
  run_load("100,000 keys that come and go under one hash", churn_colliding_keys)
  run_load("a million puts, and a diff of each", diff_neighbors)
}
