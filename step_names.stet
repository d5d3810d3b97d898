// The names that a history's steps have been given. A step is known here by its number, which a
// compaction doesn't change.

import ./spare_room { is_mostly_unused }

// Room for this many names is never worth freeing.
const negligible_names = 64

internal type StepNames {
  steps: Map<Text, Int> = Map(),
  by_step: Map<Int, List<Text>> = Map(),  // A step with no names has no entry.
  peak: Size = 0,  // The most names that there have been since the Maps were last shrunk.
}
  claim every step: Int {
    every name: Text {
      listed_in(@by_step, step).has(name) == (@steps.get(name) == step)
    }
  }

internal fn StepNames.new() -> StepNames {
  claim result.is_new()

  StepNames {}
}

internal fn StepNames.find(self, name: Str) -> Int? { @steps.get(name) }

internal fn StepNames.at(self, step: Int) -> [Text] { @by_step.get(step) else [] }

// Returns false if the name is in use.
internal fn StepNames.add(edit self, step: Int, name: Str) -> Bool {
  claim result == ((old self).step_of(name) is none)
  claim if result { @has_added(old self, step, name) } else { identical(self, old self) }

  if @steps.has(name) { return false }

  @steps[name] = step
  @by_step.get_or_insert(step, []).push(name)
  @peak = max(@peak, @steps.size)
  true
}

// Drops the names of the steps from `start` up to, but not including, `end`.
internal fn StepNames.drop_steps(edit self, start: Int, end: Int) {
  claim @has_dropped(old self, start, end)

  if @steps.is_empty() { return }

  for step in start..end { @drop_step(step) }
  @shrink_if_wasteful()
}

fn StepNames.drop_step(edit self, step: Int) {
  claim @has_dropped(old self, step, step + 1)

  names = @by_step.swap_remove(step) else return
  for at, name in names {
    invariant every other: Text {
      @steps.get(other) == if names[..at].has(other) { none } else { (old @steps).get(other) }
    }

    @steps.swap_remove(name)
  }
}

// A Map keeps its room until it's shrunk.
fn StepNames.shrink_if_wasteful(edit self) {
  if not is_mostly_unused(@steps.size, @peak, negligible_names) { return }

  @steps.shrink_to_fit()
  @by_step.shrink_to_fit()
  @peak = @steps.size
}

// The claims are written in terms of these.

spec fn listed_in(by_step: Map<Int, List<Text>>, step: Int) -> [Text] { by_step.get(step) else [] }

internal spec fn StepNames.listed(self, step: Int) -> [Text] { listed_in(@by_step, step) }

internal spec fn StepNames.step_of(self, name: Str) -> Int? { @steps.get(name) }

internal spec fn StepNames.is_new(self) -> Bool {
  (every name: Text { @step_of(name) is none }) and every step: Int { @listed(step).size == 0 }
}

// `step` has this name after those that it had in `earlier`, and nothing else has changed.
internal spec fn StepNames.has_added(self, earlier: StepNames, step: Int, name: Str) -> Bool {
  @step_of(name) == step
    and (every other: Text { other == name or @step_of(other) == earlier.step_of(other) })
    and @listed(step).size == earlier.listed(step).size + 1
    and earlier.listed(step).is_prefix_of(@listed(step))
    and @listed(step).last() == name
    and every other: Int { other == step or @listed(other) == earlier.listed(other) }
}

// The steps in `start..end` have lost their names, and the others' are as they were in `earlier`.
internal spec fn StepNames.has_dropped(self, earlier: StepNames, start: Int, end: Int) -> Bool {
  (every name: Text {
    if earlier.step_of(name) is some(step) and start <= step < end {
      @step_of(name) is none
    } else {
      @step_of(name) == earlier.step_of(name)
    }
  })
    and every step: Int {
      if start <= step < end {
        @listed(step).size == 0
      } else {
        @listed(step) == earlier.listed(step)
      }
    }
}
