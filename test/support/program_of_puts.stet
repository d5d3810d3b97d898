// A made-up run of puts, and the plain table that a history of it has to agree with.
import hamt { Version }
import random
import ./checks { check }
import ./runs { Run }

const variable_count = 5000
const busy_count = 20

// The program that's being debugged. Nine of its puts in ten go to a busy variable.
pub data Program {
  names: List<Text> = List.filled_by(variable_count, n => "variable_{n}"),
  rng: random.Rng = random.new(2027),
}

fn Program.next_put(edit self) -> (Int, Int) {
  (@rng.below(if @rng.below(10) == 0 { variable_count } else { busy_count }), @rng.below(1_000_000))
}

pub fn Program.add_step(edit self, edit run: Run) {
  (variable, value) = @next_put()
  run.put(@names[variable], value)
}

data Write { value: Int, step: Int }

// Runs the program again in a plain table, and compares that with each kept step up to `last`.
// `bookmark` has to be a version of the first.
pub fn compare_with_table(run: Run, last: Int, bookmark: Version<Text, Int>) {
  var program = Program {}, table = List<Write?>.filled(variable_count, none)
  for step in 0..=last {
    var written = 0
    if step > 0 {
      (variable, value) = program.next_put()
      table[variable] = Write { value, step }
      written = variable
    }

    if step < run.first_step() { continue }

    for variable in [written, step % variable_count] {
      name = program.names[variable]
      check(run.get(step, name) == table[variable]?.value, "a value")
      check(run.last_write(step, name) == table[variable]?.step, "a last write")
    }

    if step % 50_000 != 0 and step != last { continue }

    version = if step == run.first_step() { bookmark } else { run.at(step) }
    check(version.size() == table.count(write => write is not none), "a size")
    for variable, name in program.names {
      check(run.store.get(version, name) == table[variable]?.value, "a version")
    }
  }
}
