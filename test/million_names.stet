// Names the steps of long runs, and fails if an answer is wrong, or if they take too much memory or
// time.
import hamt
import hamt/history { History }
import ./support/checks { Mismatch, check, cpu_micros }
import ./support/memory { check_peak }

type Run = History<Int, Int>

fn in_ten_seconds<E>(label: Str, work: fn(edit Run) fails E) fails E | Mismatch {
  start = cpu_micros()
  var run = Run.new(hamt.hash_int)
  work(edit run)
  ms = (cpu_micros() - start) / 1000
  Console.print("{label}: {ms} ms")
  check(ms < 10_000, "the time for {label}")
}

// Adds a step, and names it if it's even.
fn serve(edit run: Run) {
  step = run.last_step() + 1
  run.put(step % 5000, step)
  if step % 2 == 0 { check(run.name_step(step, "request {step}"), "a new name") }
}

// Of the requests up to `last`, just those of the kept steps are found and listed.
fn check_requests(run: Run, last: Int) {
  for step in 0..=last {
    name = "request {step}"
    is_kept = run.first_step() <= step <= run.last_step()
    if is_kept and step > 0 and step % 2 == 0 {
      check(run.step_named(name) == step and run.names_of(step) == [name], name)
    } else {
      check(run.step_named(name) is none and (not is_kept or run.names_of(step).is_empty()), name)
    }
  }
}

fn slide_window(edit run: Run) {
  for _ in 0..2_000_000 {
    serve(edit run)
    run.forget_before(run.last_step() - 1000)
  }

  check_requests(run, 2_000_000)
}

fn name_requests(edit run: Run) {
  for _ in 0..2_000_000 { serve(edit run) }
  check(run.step_named("request 1234566") == 1_234_566, "an even request")
  check(run.step_named("request 7") is none, "an odd request")
  check_requests(run, 2_000_000)
}

fn name_backward_and_cut(edit run: Run) {
  for step in 1..=2_000_000 { run.put(step % 5000, step) }
  for half in reverse 1..=1_000_000 {
    check(run.name_step(2 * half, "request {2 * half}"), "a new name")
  }

  for _ in 0..75_000 {
    run.rewind_to(run.last_step() - 10)
    run.forget_before(run.first_step() + 10)
  }

  check_requests(run, 2_000_000)
}

fn name_one_step(edit run: Run) {
  run.put(0, 0)
  for n in 0..1_000_000 { check(run.name_step(1, "{n}"), "a new name") }
  for n in 0..1_000_000 {
    check(run.names_of(1)[n] == "{n}" and not run.name_step(1, "{n}"), "a name in its place")
  }

  run.rewind_to(0)
  check(1_000_000.all_below(n => run.step_named("{n}") is none), "the rewound names")
}

// The smallest run goes first, since a peak is the whole process's.
fn main() {
  in_ten_seconds("a million names, with 1,000 steps kept", slide_window)
  check_peak(30)
  in_ten_seconds("a million names on two million steps", name_requests)
  check_peak(500)
  in_ten_seconds("the same from the last step back, and 150,000 cuts", name_backward_and_cut)
  in_ten_seconds("a million names on one step", name_one_step)
}
