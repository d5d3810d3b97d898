// Times a debugger's session over a made-up run of five million steps with about 5,000 variables.
// It then replays the run in a plain table, and fails if any part of the session got other answers.
import hamt { Change, Store }
import random
import ./support/checks { check, timed }
import ./support/program_with_calls { Program }
import ./support/runs { Run }

const step_count = 5_000_000
const lookup_count = 2_000_000
const last_write_count = 200_000
const jump_count = 1000
const listing_count = 2000

// Four in five of its assignments are to a busy variable.
fn new_program() -> Program { Program { global_count: 4800, busy_percent: 72 } }

fn record_run(names: [Text]) -> Run {
  var run = Run.new(hamt.hash_text), program = new_program()
  for _ in 0..step_count { program.next_step().record(edit run, names) }
  run
}

// Each part of the session adds up its answers. This is what a variable counts for.
fn weight(name: Str, value: Int) -> Int { name.size * (value + 1) }

// How much a change adds to the weight of all the variables.
fn gain(change: Change<Text, Int>) -> Int {
  match change {
    :added(name, value) => weight(name, value)
    :changed(name, before, after) => weight(name, after) - weight(name, before)
    :removed(name, value) => -weight(name, value)
  }
}

// Calls `ask` with random steps and variables, which are the same for the same count.
fn ask_at_random(count: Int, variable_count: Int, ask: fn(Int, Int)) {
  var rng = random.new(u64(count))
  for _ in 0..count { ask(rng.below(step_count + 1), rng.below(variable_count)) }
}

// Jumps go back and forth between the first third of the run and the last.
fn jump_target(jump: Int) -> Int {
  jump % 2 * (step_count * 2 / 3) + (jump + 1) * 1_000_003 % (step_count / 3)
}

data Totals { steps: Int = 0, values: Int = 0, writes: Int = 0, jumps: Int = 0, listings: Int = 0 }

fn debug(names: [Text]) -> Totals {
  var totals = Totals {}
  run = timed("record 5,000,000 steps", () => record_run(names))

  timed(
    "step back through them all",
    () => for step in reverse 0..step_count {
      for change in run.changes(step + 1, step) { totals.steps += gain(change).abs() }
    },
  )

  timed("2,000,000 values", () => ask_at_random(lookup_count, names.size, (step, variable) => {
    totals.values += run.get(step, names[variable]) else -1
  }))

  timed("200,000 last writes", () => {
    ask_at_random(last_write_count, names.size, (step, variable) => {
      totals.writes += run.last_write(step, names[variable]) else -1
    })
  })

  // A history's own store can't be edited, so the diffs are applied in another.
  timed("1,000 far diffs, each applied", () => {
    var view = Store<Text, Int>.new(hamt.hash_text, id: 1), shown = view.empty(), step = 0
    for jump in 0..jump_count {
      shown = view.apply(shown, run.changes(step, jump_target(jump)))
      step = jump_target(jump)
      totals.jumps += shown.size() + (view.get(shown, names[jump]) else -1)
    }
  })

  timed("2,000 listings", () => ask_at_random(listing_count, 1, (step, _) => {
    for (name, value) in run.store.entries(run.at(step)) { totals.listings += weight(name, value) }
  }))

  Console.print("trie: {run.store.trie_bytes() / step_count} bytes a step")
  totals
}

data Write { value: Int, step: Int }

// The variables at one step, by their numbers.
type Table { writes: List<Write?>, size: Int = 0, weight: Int = 0 }

// Returns how far the table's weight moved.
fn Table.set(edit self, names: [Text], variable: Int, write: Write?) -> Int {
  earlier = replace(edit @writes[variable], write)
  moved =
    weight(names[variable], write?.value else -1) - weight(names[variable], earlier?.value else -1)
  @size += Int(write is not none) - Int(earlier is not none)
  @weight += moved
  moved.abs()
}

type Question = value(Int) | write(Int) | jump(Int) | listing

// The session's questions with their steps, the latest first.
fn questions(variable_count: Int) -> List<(Int, Question)> {
  var asked = List.filled_by(jump_count, jump => (jump_target(jump), Question.jump(jump)))
  ask_at_random(lookup_count, variable_count, (step, n) => asked.push((step, :value(n))))
  ask_at_random(last_write_count, variable_count, (step, n) => asked.push((step, :write(n))))
  ask_at_random(listing_count, 1, (step, _) => asked.push((step, :listing)))
  asked.sort_by_int(((step, _)) => -step)
  asked
}

// Works out the same totals with one table, by answering each question as the run passes its step.
fn debug_plainly(names: [Text]) -> Totals {
  var totals = Totals {}, program = new_program(), asked = questions(names.size)
  var table = Table { writes: List.filled(names.size, none) }
  for step in 0..=step_count {
    while asked.last() is some((at, question)) and at == step {
      match question {
        :value(variable) => totals.values += table.writes[variable]?.value else -1
        :write(variable) => totals.writes += table.writes[variable]?.step else -1
        :jump(jump) => totals.jumps += table.size + (table.writes[jump]?.value else -1)
        :listing => totals.listings += table.weight
      }

      asked.pop()
    }

    if step == step_count { break }
    match program.next_step() {
      :assign(variable, value) => {
        totals.steps += table.set(names, variable, Write { value, step: step + 1 })
      }
      :call(start, end, value) => for local in start..end {
        totals.steps += table.set(names, local, Write { value, step: step + 1 })
      }
      :leave(start, end) => for local in start..end {
        totals.steps += table.set(names, local, none)
      }
    }
  }

  totals
}

// With any argument, this leaves out the replay, so that a profile shows only the session.
fn main() {
  names = new_program().variable_names()
  totals = timed("the whole session", () => debug(names))
  if not Env.args().is_empty() { return Console.print("{totals}") }

  expected = debug_plainly(names)
  check(totals == expected, "got {totals}, and not {expected}")
}
