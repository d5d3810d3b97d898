// Records a run of a small program that has a bug, and finds the bug by going back in time. It then
// names the step just before it, rewinds to there, corrects the damage, and runs on.
import hamt { Change }
import hamt/history { History }

type Run = History<Text, Int>

const bookmark = "before the bug"

// The program works out a mean score, but takes a score of 0 to mean "start again".
// This runs it from the score at `start`.
fn run_buggy_mean(edit run: Run, scores: [Int], start: Int) {
  var total = newest(run, "total")
  for index in start..scores.size {
    score = scores[index]
    total = if score == 0 { 0 } else { total + score }

    // A batch makes several edits in one step.
    run.record((edit step) => {
      step.put("index", index)
      step.put("score", score)
    })

    run.put("total", total)
  }

  run.record((edit step) => {
    step.remove("index")
    step.remove("score")
    step.put("mean", total / scores.size)
  })
}

fn newest(run: Run, name: Text) -> Int {
  run.get(run.last_step(), name) else panic("the program has set this variable")
}

fn variables_at(run: Run, step: Int) -> Text {
  run.store.entries(run.at(step)).map(((name, value)) => "{name} = {value}").sorted().join(", ")
}

fn describe(change: Change<Text, Int>) -> Text {
  match change {
    :added(name, value) => "{name} appears as {value}"
    :changed(name, before, after) => "{name} goes from {before} to {after}"
    :removed(name, _) => "{name} goes out of scope"
  }
}

// Returns the last step at which the total fell.
fn find_bug(run: Run) -> Int? {
  Console.print("Going back through the writes to total:")
  var step = run.last_step()
  loop {
    write = try run.last_write(step, "total")
    changes = run.changes(write - 1, write)
    Console.print("  step {write}: {changes.map(describe).join(", ")}")
    if changes is [:changed(_, before, after)] and after < before { return write }

    step = write - 1
  }
}

fn main() {
  scores = [80, 90, 0, 70]
  var run = Run.new(hamt.hash_text)
  run.put("total", 0)
  run_buggy_mean(edit run, scores, 0)
  Console.print(
    "The mean should be 60, but the run ends with {variables_at(run, run.last_step())}."
  )

  bug = find_bug(run) else return
  Console.print("A total shouldn't fall. Just before that, {variables_at(run, bug - 1)}.")

  if run.name_step(bug - 1, bookmark) { Console.print("Named step {bug - 1} \"{bookmark}\".") }

  step = run.step_named(bookmark) else panic("a step has this name")
  run.rewind_to(step)
  run.put("total", newest(run, "total") + newest(run, "score"))
  Console.print("Rewound to step {step}, and corrected the total to {newest(run, "total")}.")

  run_buggy_mean(edit run, scores, newest(run, "index") + 1)
  Console.print("Now the run ends with {variables_at(run, run.last_step())}.")
}
