// Measures the heap that a store or a history holds, and the most that a process has held.
import io
import runtime
import tasks
import ./checks { Mismatch, check }

const megabyte = 1_000_000

// How much more than it needs each may hold. A store's lists grow by doubling, and it keeps drafts
// for its next edit. A cut history also keeps its waste, until that's worth a compaction.
pub table Allowance | factor: Int | extra_bytes: Int {
  after_batches     | 2           | 3 << 20
  after_cuts        | 3           | 128 << 10
}

// `needed` is what one holds that has only ever had what's now kept.
pub fn Allowance.covers(self, held: Int, needed: Int) -> Bool {
  held < @factor * needed + @extra_bytes
}

// Runs `work` in a task whose heap is counted, so that it can call `bytes_left`.
pub fn measuring<R: Copy + Owned, E: Copy + Owned>(work: concurrent fn() -> R fails E) -> R
    fails E | tasks.StopReport {
  tasks.isolated(limits: tasks.Limits { memory: 1 << 30 }, () => work())
}

pub fn bytes_left() -> Int {
  runtime.read(:memory_left) else panic("this task has a memory limit")
}

// The bytes that a new store or history has gained once `work` is done with it.
pub fn bytes_held<T: Owned, E: Copy + Owned>(
  make_new: concurrent fn() -> T,
  work: concurrent fn(edit T) fails E,
) -> Int fails E | tasks.StopReport {
  measuring(() => {
    var subject = make_new()
    before = bytes_left()
    work(edit subject)
    held = before - bytes_left()
    _ = take subject  // It mustn't be dropped before it's measured.
    held
  })
}

pub fn check_megabytes(what: Str, bytes: Int, max_megabytes: Int) fails Mismatch {
  Console.print("{what}: {bytes / megabyte} MB")
  check(bytes < max_megabytes * megabyte, "the memory for {what}")
}

// Only Linux reports the peak, so elsewhere this goes by what the process holds now.
pub fn check_peak(max_megabytes: Int) {
  bytes = peak_bytes() else (runtime.read(:resident) else panic("this runtime counts memory"))
  check_megabytes("the process's peak", bytes, max_megabytes)
}

fn peak_bytes() -> Int? {
  status = io.read_text("/proc/self/status") catch io.Error { reason: :missing, .. } { return none }
  line = try status.lines().first_where(line => line.starts_with("VmHWM:"))
  1024 * try (try line.words().get(1)).to_int()
}
