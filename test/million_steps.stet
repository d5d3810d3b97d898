// Records a million steps of a made-up run that has 5,000 variables, and times that and the queries
// on it. It fails if an answer differs from a plain table's, or if a change takes more memory than
// one path.
import hamt
import random
import hamt/history { History }
import ./support/checks { check, timed }

const step_count = 1_000_000
const global_count = 5000
const max_call_depth = 50
const locals_per_call = 4
const checkpoint_interval = 10_000

// A path here is two large nodes, which take a few bytes each as patches, and a small one.
const max_bytes_per_change = 45

// A call binds the locals of that depth, and a return drops them.
type Step = assign(Int, Int) | call(Int) | leave(Int)

// The globals come first, and then the locals of each depth.
fn variable_names() -> List<Text> {
  List.filled_by(global_count, n => "global_{n}")
    + List.filled_by(max_call_depth * locals_per_call, n => "local_{n}")
}

fn first_local(depth: Int) -> Int { global_count + depth * locals_per_call }

// The run sets every global, and then one step in ten is a call or a return.
fn made_up_run() -> List<Step> {
  var rng = random.new(2027), depth = 0
  var steps = List.filled_by(global_count, n => Step.assign(n, 0))
  while steps.size < step_count {
    roll = rng.below(20)
    if roll == 0 and depth < max_call_depth {
      steps.push(:call(depth))
      depth += 1
    } else if roll == 1 and depth > 0 {
      depth -= 1
      steps.push(:leave(depth))
    } else {
      steps.push(:assign(rng.below(first_local(depth)), steps.size))
    }
  }

  steps
}

fn record_run(names: [Text], steps: [Step]) -> History<Text, Int> {
  var run = History<Text, Int>.new(hamt.hash_text)
  for step in steps {
    match step {
      :assign(variable, value) => run.put(names[variable], value)
      :call(depth) => run.record((edit batch) => {
        for local in first_local(depth)..first_local(depth + 1) { batch.put(names[local], 0) }
      })
      :leave(depth) => run.record((edit batch) => {
        for local in first_local(depth)..first_local(depth + 1) { batch.remove(names[local]) }
      })
    }
  }

  run
}

// Replays the run in a plain table, compares the two at each checkpoint, and counts the changes.
fn compare_with_table(run: History<Text, Int>, names: [Text], steps: [Step]) -> Int {
  var table = Map<Text, Int>(), change_count = 0
  for index, step in steps {
    match step {
      :assign(variable, value) => table[names[variable]] = value
      :call(depth) => for local in first_local(depth)..first_local(depth + 1) {
        table[names[local]] = 0
      }
      :leave(depth) => for local in first_local(depth)..first_local(depth + 1) {
        _ = table.swap_remove(names[local])
      }
    }

    change_count += if step is :assign(_, _) { 1 } else { locals_per_call }
    done = index + 1
    if done % checkpoint_interval != 0 { continue }

    check(
      run.at(done).size() == table.size
        and names.all(name => run.get(done, name) == table.get(name)),
      "the variables at step {done}",
    )
  }

  change_count
}

fn main() {
  names = variable_names()
  steps = made_up_run()
  run = timed("record 1,000,000 steps", () => record_run(names, steps))

  // Every step changes something, so the diffs have to add up to the changes that were made.
  undone = timed("step back through them all, by diffs", () => {
    var total = 0
    for step in reverse 0..step_count { total += run.changes(step + 1, step).size }
    total
  })

  var rng = random.new(1)
  found = timed("1,000,000 lookups at random steps", () => {
    var total = 0
    for _ in 0..1_000_000 {
      step = global_count + rng.below(step_count - global_count)
      total += Int(run.get(step, names[rng.below(global_count)]) is not none)
    }

    total
  })

  traced = timed("100,000 searches for a last write", () => {
    var total = 0
    for _ in 0..100_000 {
      variable = rng.below(global_count)
      step = run.last_write(step_count, names[variable]) else continue
      total += Int(steps[step - 1] is :assign(written, _) and written == variable)
    }

    total
  })

  change_count = compare_with_table(run, names, steps)
  bytes_per_change = run.store.trie_bytes() / change_count
  Console.print("{change_count.with_commas()} changes, at {bytes_per_change} bytes of trie each")

  check(undone == change_count, "the diffs' total size")
  check(found == 1_000_000, "the globals that were found")
  check(traced == 100_000, "the last writes")
  check(bytes_per_change <= max_bytes_per_change, "the memory per change")
}
