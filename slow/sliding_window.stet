// Keeps the last million of 100 million steps, and fails if an answer is wrong, or if that takes
// too much memory or time.
import hamt
import /test/support/checks { check, cpu_micros }
import /test/support/memory { check_peak }
import /test/support/program_of_puts { Program, compare_with_table }
import /test/support/runs { Run }

// Returns the nanoseconds that a step and its cut took.
fn slide_window() -> Int {
  Console.print("100,000,000 steps, with 1,000,000 kept")
  var run = Run.new(hamt.hash_text), program = Program {}, bookmark = run.at(0), longest = 0
  start = cpu_micros()
  for _ in 0..100_000 {
    before = cpu_micros()
    for _ in 0..1000 {
      program.add_step(edit run)
      run.forget_before(run.last_step() - 1_000_000)
    }

    longest = max(longest, cpu_micros() - before)
    if run.last_step() == 99_000_000 { bookmark = run.at(run.last_step()) }
  }

  nanos = (cpu_micros() - start) * 1000 / run.last_step()
  Console.print(
    "  {nanos} ns a step and its cut, and at most {longest / 1000} ms for 1,000 of them"
  )
  check(run.first_step() == 99_000_000, "the first step")
  compare_with_table(run, 100_000_000, bookmark)
  check_peak(300)
  nanos
}

// Returns the nanoseconds that a step took.
fn never_cut() -> Int {
  var run = Run.new(hamt.hash_text), program = Program {}
  start = cpu_micros()
  for _ in 0..10_000_000 { program.add_step(edit run) }
  nanos = (cpu_micros() - start) * 1000 / run.last_step()
  Console.print("With no cuts, a step takes {nanos} ns")
  nanos
}

fn main() {
  with_cuts = slide_window()
  check(with_cuts <= 4 * never_cut(), "the time for a step and its cut")
}
