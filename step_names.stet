// The names that a history's steps have been given. A step is known here by its number, which a
// compaction doesn't change.

internal type StepNames {
  steps: Map<Text, Int> = Map(),
  by_step: Map<Int, List<Text>> = Map(),  // A step with no names has no entry.
}

internal fn StepNames.new() -> StepNames { StepNames {} }

internal fn StepNames.find(self, name: Str) -> Int? { @steps.get(name) }

internal fn StepNames.at(self, step: Int) -> [Text] { @by_step.get(step) else [] }

// Returns false if the name is in use.
internal fn StepNames.add(edit self, step: Int, name: Str) -> Bool {
  if @steps.has(name) { return false }

  @steps[name] = step
  @by_step.get_or_insert(step, []).push(name)
  true
}

// Drops the names of the steps from `start` up to, but not including, `end`.
internal fn StepNames.drop_steps(edit self, start: Int, end: Int) {
  if @steps.is_empty() { return }

  for step in start..end { @drop_step(step) }
}

fn StepNames.drop_step(edit self, step: Int) {
  names = @by_step.swap_remove(step) else return
  for name in names { @steps.swap_remove(name) }
}
