// Cuts a short run at either end.
import sim
import tasks
import ./support/checks { GaveUp }
import ./support/runs { Run, listing, six_steps }

test "the steps that aren't forgotten answer as before" {
  var run = six_steps(each(false, true))
  expect run.first_step() == 0
  run.forget_before(4)
  expect run.first_step() == 4 and run.last_step() == 6
  expect listing(run.store, run.at(4)) == "x=1 z=3"
  expect run.last_write(5, "x") == 3 and run.last_write(5, "y") is none
  changes = run.changes(4, 6)
  expect changes.size == 2 and changes.has(:removed("x", 1)) and changes.has(:changed("z", 3, 4))

  run.put("y", 9)
  expect run.last_step() == 7 and run.get(7, "y") == 9 and run.get(6, "y") is none
}

test "forgetting before a step that's already gone does nothing" {
  var run = six_steps(false)
  run.forget_before(5)
  run.forget_before(each(5, 2, 0, -1, Int.min_value()))
  expect run.first_step() == 5 and listing(run.store, run.at(5)) == "x=1 z=4"
}

test "a store accepts the versions of kept steps, and its empty one" {
  var run = six_steps(false)
  versions = List.filled_by(7, step => run.at(step))
  run.forget_before(4)
  expect versions.map(version => run.store.accepts(version))
    == [false, false, false, false, true, true, true]
  expect run.store.accepts(run.store.empty())
  expect not run.store.accepts(six_steps(false, id: 1).at(5))
}

type Call = at | get | last_write | changes_from | changes_to | rewind_to

fn ask(edit run: Run, call: Call, step: Int) {
  match call {
    :at => _ = run.at(step)
    :get => _ = run.get(step, "x")
    :last_write => _ = run.last_write(step, "x")
    :changes_from => _ = run.changes(step, 5)
    :changes_to => _ = run.changes(5, step)
    :rewind_to => run.rewind_to(step)
  }
}

test "going to a step that isn't kept panics" {
  sim.allow_panics(1)
  (is_constant, call, step) = (each(false, true), each(Call.all), each(-1, 0, 4, 6, 7))
  expect tasks.isolated(() => {
    var run = six_steps(is_constant)
    run.forget_before(5)
    run.rewind_to(5)
    ask(edit run, call, step)
  }) fails tasks.StopReport { .. }
}

test "forgetting before a step that's past the last panics" {
  sim.allow_panics(1)
  is_constant = each(false, true)
  expect tasks.isolated(() => {
    var run = six_steps(is_constant)
    run.forget_before(5)
    run.rewind_to(5)
    run.forget_before(6)
  }) fails tasks.StopReport { .. }
}

test "no rewound write or removal shows in a later answer" {
  var run = six_steps(each(false, true))
  run.rewind_to(3)
  run.put("w", 7)
  run.put("z", 8)
  run.put("w", 0)
  expect run.last_step() == 6
  expect listing(run.store, run.at(4)) == "w=7 x=1 y=2" and run.last_write(4, "z") is none
  expect run.changes(4, 5) == [:added("z", 8)] and run.get(6, "x") == 1
  expect ["x", "y", "z", "w"].map(name => run.last_write(6, name)) == [3, 2, 5, 6]
}

test "a history that's cut down to one step goes on from it" {
  var run = six_steps(each(false, true))
  run.forget_before(5)
  run.rewind_to(5)
  run.forget_before(each(2, -1))
  expect run.first_step() == 5
    and run.last_step() == 5
    and listing(run.store, run.at(5)) == "x=1 z=4"
  expect run.last_write(5, "x") == 3 and run.last_write(5, "z") == 5
  expect run.record((edit batch) => {
    batch.put("x", 2)
    fail GaveUp {}
  }) fails GaveUp {}

  run.remove("z")
  expect run.last_step() == 6 and listing(run.store, run.at(6)) == "x=1"
}

test "reading a rewound step's version panics, though its number is in use again" {
  sim.allow_panics(1)
  expect tasks.isolated(() => {
    var run = six_steps(false)
    fifth = run.at(5)
    run.rewind_to(4)
    run.put("z", 9)
    _ = listing(run.store, fifth)
  }) fails tasks.StopReport { .. }
}
