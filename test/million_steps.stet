// Records a million steps of a made-up run that has 5,000 variables, and times that and the queries
// on it. It fails if an answer differs from a plain table's, or if a change takes more memory than
// one path.
import hamt
import random
import ./support/checks { check, timed }
import ./support/program_with_calls { Program, Step }
import ./support/runs { Run }

const step_count = 1_000_000
const global_count = 5000
const checkpoint_interval = 10_000

// A path here is two large nodes, which take a few bytes each as patches, and a small one.
const max_bytes_per_change = 45

fn record_run(names: [Text], steps: [Step]) -> Run {
  var run = Run.new(hamt.hash_text)
  for step in steps { step.record(edit run, names) }
  run
}

// Replays the run in a plain table, compares the two at each checkpoint, and counts the changes.
fn compare_with_table(run: Run, names: [Text], steps: [Step]) -> Int {
  var table = Map<Text, Int>(), change_count = 0
  for index, step in steps {
    match step {
      :assign(variable, value) => {
        change_count += Int(table.get(names[variable]) != value)
        table[names[variable]] = value
      }
      :call(start, end, value) => for local in start..end {
        change_count += 1
        table[names[local]] = value
      }
      :leave(start, end) => for local in start..end {
        change_count += 1
        _ = table.swap_remove(names[local])
      }
    }

    done = index + 1
    if done % checkpoint_interval != 0 { continue }

    check(
      run.at(done).size() == table.size
        and names.all(name => run.get(done, name) == table.get(name)),
      "the variables at step {done}",
    )
  }

  change_count
}

fn main() {
  // With no busy variables, fewer of a path's nodes can be stored as patches.
  var program = Program { global_count, busy_percent: 0 }
  names = program.variable_names()
  steps = List.filled_by(step_count, _ => program.next_step())
  run = timed("record 1,000,000 steps", () => record_run(names, steps))

  // The diffs have to add up to the changes that were made.
  undone = timed("step back through them all, by diffs", () => {
    var total = 0
    for step in reverse 0..step_count { total += run.changes(step + 1, step).size }
    total
  })

  var rng = random.new(1)
  found = timed("1,000,000 lookups at random steps", () => {
    var total = 0
    for _ in 0..1_000_000 {
      step = global_count + rng.below(step_count - global_count)
      total += Int(run.get(step, names[rng.below(global_count)]) is not none)
    }

    total
  })

  traced = timed("100,000 searches for a last write", () => {
    var total = 0
    for _ in 0..100_000 {
      variable = rng.below(global_count)
      step = run.last_write(step_count, names[variable]) else continue
      total += Int(steps[step - 1] is :assign(written, _) and written == variable)
    }

    total
  })

  change_count = compare_with_table(run, names, steps)
  bytes_per_change = run.store.trie_bytes() / change_count
  Console.print("{change_count.with_commas()} changes, at {bytes_per_change} bytes of trie each")

  check(undone == change_count, "the diffs' total size")
  check(found == 1_000_000, "the globals that were found")
  check(traced == 100_000, "the last writes")
  check(bytes_per_change <= max_bytes_per_change, "the memory per change")
}
