// Records a run of a small program that has a bug, and then finds the bug by going back in time.
import hamt { Change }
import hamt/history { History }

type Run = History<Text, Int>

// The program works out a mean score, but takes a score of 0 to mean "start again".
fn record_buggy_mean(scores: [Int]) -> Run {
  var run = Run.new(hamt.hash_text), total = 0
  run.put("total", total)
  for index, score in scores {
    total = if score == 0 { 0 } else { total + score }

    // A batch makes several edits in one step.
    run.record((edit step) => {
      step.put("index", index)
      step.put("score", score)
    })

    run.put("total", total)
  }

  run.record((edit step) => {
    step.remove("index")
    step.remove("score")
    step.put("mean", total / scores.size)
  })

  run
}

fn variables_at(run: Run, step: Int) -> Text {
  run.store.entries(run.at(step)).map(((name, value)) => "{name} = {value}").sorted().join(", ")
}

fn describe(change: Change<Text, Int>) -> Text {
  match change {
    :added(name, value) => "{name} appears as {value}"
    :changed(name, before, after) => "{name} goes from {before} to {after}"
    :removed(name, _) => "{name} goes out of scope"
  }
}

fn main() {
  run = record_buggy_mean([80, 90, 0, 70])
  var step = run.last_step()
  Console.print("The mean should be 60, but the run ends with {variables_at(run, step)}.")

  Console.print("Going back through the writes to total:")
  while run.last_write(step, "total") is some(write) {
    changes = run.changes(write - 1, write)
    Console.print("  step {write}: {changes.map(describe).join(", ")}")
    if changes is [:changed(_, before, after)] and after < before {
      Console.print("A total shouldn't fall. Just before that, {variables_at(run, write - 1)}.")
      break
    }

    step = write - 1
  }
}
