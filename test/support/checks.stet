// Checks a script's answers, time and memory.
import io
import runtime
import tasks

const megabyte = 1_000_000

pub data Mismatch { what: Text }

// What a test's batch fails with.
pub data GaveUp {}

pub fn check(is_right: Bool, what: Str) {
  if not is_right { fail Mismatch { what } }
}

// Prints how long `work` took.
pub fn timed<R: Owned, E>(label: Str, work: fn() -> R fails E) -> R fails E {
  start = Clock.monotonic()
  answer = work()
  Console.print("{label}: {(Clock.monotonic() - start).ms()} ms")
  answer
}

// Other scripts run beside this one, so it counts only its own time.
pub fn cpu_micros() -> Int {
  runtime.read(:cpu_micros) else panic("this runtime counts CPU time")
}

// Checks the heap that's held by what `make` returns.
pub fn check_held<T: Owned, E: Copy + Owned>(
  what: Str,
  max_megabytes: Int,
  make: concurrent fn() -> T fails E,
) fails E | Mismatch | tasks.StopReport {
  bytes = tasks.isolated(limits: tasks.Limits { memory: 4 << 30 }, () => {
    before = bytes_left()
    made = make()
    held = before - bytes_left()
    _ = take made  // It mustn't be dropped before it's measured.
    held
  })

  Console.print("{what}: {bytes / megabyte} MB held")
  check(bytes < max_megabytes * megabyte, "the memory that's held")
}

fn bytes_left() -> Int {
  runtime.read(:memory_left) else panic("this task has a memory limit")
}

// Only Linux reports the peak, so elsewhere this goes by what the process holds now.
pub fn check_peak(max_megabytes: Int) {
  bytes = peak_bytes() else (runtime.read(:resident) else panic("this runtime counts memory"))
  Console.print("  the process has peaked at {bytes / megabyte} MB")
  check(bytes < max_megabytes * megabyte, "the peak of memory")
}

fn peak_bytes() -> Int? {
  status = io.read_text("/proc/self/status") catch io.Error { reason: :missing, .. } { return none }
  line = try status.lines().first_where(line => line.starts_with("VmHWM:"))
  1024 * try (try line.words().get(1)).to_int()
}

// Both times are for the same cuts, and differ only in the size of what's kept.
pub fn check_about_as_quick(what: Str, large_micros: Int, small_micros: Int) {
  Console.print("{what}: {large_micros / 1000} ms, against {small_micros / 1000} ms")
  check(large_micros <= 3 * small_micros, "the time for {what}")
}
