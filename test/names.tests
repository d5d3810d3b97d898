// Names the steps of a short run.
import sim
import tasks
import ./support/checks { GaveUp }
import ./support/runs { Run, new_run }

fn three_steps() -> Run {
  var run = new_run(is_constant: false)
  run.put("x", 1)
  run.put("y", 2)
  run.put("x", 3)
  run
}

test "any step can be named, and lists its names in the order that they were given" {
  var run = three_steps()
  expect run.name_step(3, "crash")
  expect run.name_step(0, "start")
  expect run.name_step(3, "bad total")
  expect run.step_named("crash") == 3 and run.step_named("bad total") == 3
  expect run.step_named("start") == 0
  expect run.step_named("Crash") is none and run.step_named("") is none
  expect run.names_of(3) == ["crash", "bad total"] and run.names_of(2).is_empty()
  expect run.last_step() == 3
}

test "a name that's in use is refused, and an empty one is like any other" {
  var run = three_steps()
  expect run.name_step(1, "a")
  expect not run.name_step(2, "a")
  expect not run.name_step(1, "a")
  expect run.step_named("a") == 1 and run.names_of(1) == ["a"] and run.names_of(2).is_empty()
  expect run.name_step(2, "")
  expect run.step_named("") == 2
}

test "names have nothing to do with variables, or with later steps" {
  var run = three_steps()
  expect run.name_step(2, "x")
  expect run.get(2, "x") == 1 and run.last_write(2, "x") == 1
  expect run.changes(1, 2) == [:added("y", 2)]

  expect run.name_step(3, "here")
  expect run.record((edit batch) => {
    batch.put("x", 9)
    fail GaveUp {}
  }) fails GaveUp {}

  run.remove("x")
  expect run.last_step() == 4 and run.names_of(4).is_empty()
  expect run.step_named("x") == 2 and run.step_named("here") == 3
}

fn named_steps() -> Run {
  var run = three_steps()
  for step, name in ["zero", "one", "two", "three"] { expect run.name_step(step, name) }
  run
}

test "a rewound step's names don't pass to the step that takes its number" {
  var run = named_steps()
  run.rewind_to(1)
  run.put("z", 4)
  expect run.step_named("two") is none and run.step_named("three") is none
  expect run.step_named("one") == 1 and run.names_of(2).is_empty()
  expect run.name_step(1, "three")
  expect run.names_of(1) == ["one", "three"]
}

test "a forgotten step's names aren't found, and can be given again" {
  var run = named_steps()
  run.forget_before(2)
  expect run.step_named("zero") is none and run.step_named("one") is none
  expect run.step_named("two") == 2
  expect run.name_step(2, "zero")
  expect run.names_of(2) == ["two", "zero"]
}

type Call = give_new_name | give_used_name | list

fn ask(edit run: Run, call: Call, step: Int) {
  match call {
    :give_new_name => _ = run.name_step(step, "new")
    :give_used_name => _ = run.name_step(step, "one")
    :list => _ = run.names_of(step)
  }
}

test "naming or listing a step that's out of range panics" {
  sim.allow_panics(1)
  (call, step) = (each(Call.all), each(-1, 4))
  expect tasks.isolated(() => {
    var run = named_steps()
    ask(edit run, call, step)
  }) fails tasks.StopReport { .. }
}

test "naming or listing a dropped step panics" {
  sim.allow_panics(1)
  (call, step) = (each(Call.all), each(0, 3))
  expect tasks.isolated(() => {
    var run = named_steps()
    run.forget_before(1)
    run.rewind_to(2)
    ask(edit run, call, step)
  }) fails tasks.StopReport { .. }
}
