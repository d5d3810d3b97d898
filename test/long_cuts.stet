// Cuts long runs, and fails if an answer is wrong, or if they take too much memory or time.
import hamt
import ./support/checks { check, cpu_micros }
import ./support/memory { check_peak }
import ./support/program_of_puts { Program, compare_with_table }
import ./support/runs { Run, listing, six_steps }

fn keep_bookmarks(is_constant: Bool) {
  var run = six_steps(is_constant)
  (third, fifth) = (run.at(3), run.at(5))
  run.forget_before(2)
  run.rewind_to(3)
  run.put("z", 8)
  run.put("z", 9)
  for round in 0..=100 {
    if round > 0 {
      for n in 0..100_000 { run.put(["x", "y", "z"][n % 3], n) }
      run.rewind_to(5)
    }

    check(run.store.accepts(third) and listing(run.store, third) == "x=1 y=2", "a kept bookmark")
    check(run.store.diff(third, run.at(5)) == [:added("z", 9)], "a kept bookmark's diff")
    check(not run.store.accepts(fifth), "a dropped bookmark")
  }
}

fn forget_names() {
  Console.print("10,000,000 new names, with 1,000 steps kept")
  var run = Run.new(hamt.hash_text)
  run.put("start", 1)
  for step in 2..=10_000_000 {
    run.record((edit batch) => {
      batch.put("name_{step}", step)
      batch.remove("name_{step - 1}")
    })

    run.forget_before(step - 1000)
  }

  check(run.first_step() == 9_999_000, "the first step")
  for step in run.first_step()..=run.last_step() {
    check(
      listing(run.store, run.at(step)) == "name_{step}={step} start=1",
      "the variables at {step}",
    )
    check(run.at(step).size() == 2 and run.last_write(step, "start") == 1, "step {step}")
  }

  check_peak(50)
}

fn rewind_often() {
  Console.print("5,000,000 steps, and then 100,000 rewinds by ten")
  var run = Run.new(hamt.hash_text), program = Program {}
  for _ in 0..5_000_000 { program.add_step(edit run) }
  start = cpu_micros()
  for _ in 0..100_000 {
    run.rewind_to(run.last_step() - 10)
    for _ in 0..10 { program.add_step(edit run) }
  }

  ms = (cpu_micros() - start) / 1000
  Console.print("  {ms} ms for the rewinds and their steps")
  check(ms < 5000, "the time for the rewinds")
  check(run.last_step() == 5_000_000, "the last step")
  compare_with_table(run, 4_999_990, run.at(0))
}

// The smallest runs go first, since a peak is the whole process's.
fn main() {
  keep_bookmarks(is_constant: false)
  keep_bookmarks(is_constant: true)
  forget_names()
  rewind_often()
}
