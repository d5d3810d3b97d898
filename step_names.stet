// The names that a history's steps have been given. A step is known here by its number, which a
// compaction doesn't change.

// Room for this many names is never worth freeing.
const spare_names = 64

internal type StepNames {
  steps: Map<Text, Int> = Map(),
  by_step: Map<Int, List<Text>> = Map(),  // A step with no names has no entry.
  peak: Size = 0,  // The most names that there have been since the Maps were last shrunk.
}

internal fn StepNames.new() -> StepNames { StepNames {} }

internal fn StepNames.find(self, name: Str) -> Int? { @steps.get(name) }

internal fn StepNames.at(self, step: Int) -> [Text] { @by_step.get(step) else [] }

// Returns false if the name is in use.
internal fn StepNames.add(edit self, step: Int, name: Str) -> Bool {
  if @steps.has(name) { return false }

  @steps[name] = step
  @by_step.get_or_insert(step, []).push(name)
  @peak = max(@peak, @steps.size)
  true
}

// Drops the names of the steps from `start` up to, but not including, `end`.
internal fn StepNames.drop_steps(edit self, start: Int, end: Int) {
  if @steps.is_empty() { return }

  for step in start..end { @drop_step(step) }
  @shrink_if_wasteful()
}

fn StepNames.drop_step(edit self, step: Int) {
  names = @by_step.swap_remove(step) else return
  for name in names { @steps.swap_remove(name) }
}

// A Map keeps its room until it's shrunk. That takes time for what's kept, so it waits until as
// much has been dropped.
fn StepNames.shrink_if_wasteful(edit self) {
  if @peak <= 2 * @steps.size + spare_names { return }

  @steps.shrink_to_fit()
  @by_step.shrink_to_fit()
  @peak = @steps.size
}
