// A made-up run with about 5,000 variables, whose calls bind locals and whose returns drop them.
import random
import ./runs { Run }

const busy_count = 40
const max_call_depth = 50
const locals_per_call = 4

// A call gives its value to each local from the first number up to the second, and a return drops
// them. Variables are known by their places in `variable_names`.
pub type Step = assign(Int, Int) | call(Int, Int, Int) | leave(Int, Int)

// The program that's being debugged. It sets every global. After that one step in ten is a call or
// a return, `busy_percent` in a hundred assign one of a few busy variables, and the rest assign
// any.
pub data Program {
  global_count: Int,
  busy_percent: Int,
  rng: random.Rng = random.new(2027),
  depth: Int = 0,
  step_count: Int = 0,
}

// The globals come first, and then the locals of each depth.
pub fn Program.variable_names(self) -> List<Text> {
  stems = ["i", "sum", "count", "offset", "row_total", "bytes_written"]
  List.filled_by(@first_local(max_call_depth), n => "{stems[n % stems.size]}_{n}")
}

fn Program.first_local(self, depth: Int) -> Int { @global_count + depth * locals_per_call }

pub fn Program.next_step(edit self) -> Step {
  @step_count += 1
  if @step_count <= @global_count { return :assign(@step_count - 1, 0) }

  value = @rng.below(1_000_000)
  roll = @rng.below(100)
  if roll >= 100 - @busy_percent { return :assign(@rng.below(busy_count) * 101, value) }
  if roll >= 10 { return :assign(@rng.below(@first_local(@depth)), value) }

  if @depth == 0 or (roll < 5 and @depth < max_call_depth) {
    @depth += 1
    :call(@first_local(@depth - 1), @first_local(@depth), value)
  } else {
    @depth -= 1
    :leave(@first_local(@depth), @first_local(@depth + 1))
  }
}

pub fn Step.record(self, edit run: Run, names: [Text]) {
  match self {
    :assign(variable, value) => run.put(names[variable], value)
    :call(start, end, value) => run.record((edit batch) => {
      for local in start..end { batch.put(names[local], value) }
    })
    :leave(start, end) => run.record((edit batch) => {
      for local in start..end { batch.remove(names[local]) }
    })
  }
}
