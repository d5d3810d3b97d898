// Checks a script's answers and times.
import runtime

pub data Mismatch { what: Text }

// What a test's batch fails with.
pub data GaveUp {}

pub fn check(is_right: Bool, what: Str) {
  if not is_right { fail Mismatch { what } }
}

// Prints how long `work` took.
pub fn timed<R: Owned, E>(label: Str, work: fn() -> R fails E) -> R fails E {
  start = Clock.monotonic()
  answer = work()
  Console.print("{label}: {(Clock.monotonic() - start).ms()} ms")
  answer
}

// Other scripts run beside this one, so it counts only its own time.
pub fn cpu_micros() -> Int {
  runtime.read(:cpu_micros) else panic("this runtime counts CPU time")
}

// Both times are for the same cuts, and differ only in the size of what's kept.
pub fn check_about_as_quick(what: Str, large_micros: Int, small_micros: Int) {
  Console.print("{what}: {large_micros / 1000} ms, against {small_micros / 1000} ms")
  check(large_micros <= 3 * small_micros, "the time for {what}")
}
