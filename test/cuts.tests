// Cuts runs at either end, and checks their answers.
import sim
import tasks
import hamt/history { History }
import ./support/checks { GaveUp }
import ./support/hashings { hash_name }
import ./support/runs { Run, listing, new_run, six_steps }

test "the steps that aren't forgotten answer as before" {
  var run = six_steps(each(false, true))
  expect run.first_step() == 0
  run.forget_before(4)
  expect run.first_step() == 4 and run.last_step() == 6
  expect listing(run.store, run.at(4)) == "x=1 z=3"
  expect run.last_write(5, "x") == 3 and run.last_write(5, "y") is none
  changes = run.changes(4, 6)
  expect changes.size == 2 and changes.has(:removed("x", 1)) and changes.has(:changed("z", 3, 4))

  run.put("y", 9)
  expect run.last_step() == 7 and run.get(7, "y") == 9 and run.get(6, "y") is none
}

test "forgetting before a step that's already gone does nothing" {
  var run = six_steps(false)
  run.forget_before(5)
  run.forget_before(each(5, 2, 0, -1, Int.min_value()))
  expect run.first_step() == 5 and listing(run.store, run.at(5)) == "x=1 z=4"
}

test "a store accepts the versions of kept steps, and its empty one" {
  var run = six_steps(false)
  versions = List.filled_by(7, step => run.at(step))
  run.forget_before(4)
  expect versions.map(version => run.store.accepts(version))
    == [false, false, false, false, true, true, true]
  expect run.store.accepts(run.store.empty())
  expect not run.store.accepts(six_steps(false, id: 1).at(5))
}

type Call = at | get | last_write | changes_from | changes_to | rewind_to

fn ask(edit run: Run, call: Call, step: Int) {
  match call {
    :at => _ = run.at(step)
    :get => _ = run.get(step, "x")
    :last_write => _ = run.last_write(step, "x")
    :changes_from => _ = run.changes(step, 5)
    :changes_to => _ = run.changes(5, step)
    :rewind_to => run.rewind_to(step)
  }
}

test "going to a step that isn't kept panics" {
  sim.allow_panics(1)
  (is_constant, call, step) = (each(false, true), each(Call.all), each(-1, 0, 4, 6, 7))
  expect tasks.isolated(() => {
    var run = six_steps(is_constant)
    run.forget_before(5)
    run.rewind_to(5)
    ask(edit run, call, step)
  }) fails tasks.StopReport { .. }
}

test "forgetting before a step that's past the last panics" {
  sim.allow_panics(1)
  is_constant = each(false, true)
  expect tasks.isolated(() => {
    var run = six_steps(is_constant)
    run.forget_before(5)
    run.rewind_to(5)
    run.forget_before(6)
  }) fails tasks.StopReport { .. }
}

test "no rewound write or removal shows in a later answer" {
  var run = six_steps(each(false, true))
  run.rewind_to(3)
  run.put("w", 7)
  run.put("z", 8)
  run.put("w", 0)
  expect run.last_step() == 6
  expect listing(run.store, run.at(4)) == "w=7 x=1 y=2" and run.last_write(4, "z") is none
  expect run.changes(4, 5) == [:added("z", 8)] and run.get(6, "x") == 1
  expect ["x", "y", "z", "w"].map(name => run.last_write(6, name)) == [3, 2, 5, 6]
}

test "a history that's cut down to one step goes on from it" {
  var run = six_steps(each(false, true))
  run.forget_before(5)
  run.rewind_to(5)
  run.forget_before(each(2, -1))
  expect run.first_step() == 5
    and run.last_step() == 5
    and listing(run.store, run.at(5)) == "x=1 z=4"
  expect run.last_write(5, "x") == 3 and run.last_write(5, "z") == 5
  expect run.record((edit batch) => {
    batch.put("x", 2)
    fail GaveUp {}
  }) fails GaveUp {}

  run.remove("z")
  expect run.last_step() == 6 and listing(run.store, run.at(6)) == "x=1"
}

test "reading a rewound step's version panics, though its number is in use again" {
  sim.allow_panics(1)
  expect tasks.isolated(() => {
    var run = six_steps(false)
    fifth = run.at(5)
    run.rewind_to(4)
    run.put("z", 9)
    _ = listing(run.store, fifth)
  }) fails tasks.StopReport { .. }
}

test "a saved version and its last writes outlast 100,000 keys that are put and rewound" {
  var run = new_run(each(false, true))
  run.put("", 1)
  run.put("b", 2)
  run.put("", 3)
  saved = run.at(3)
  run.forget_before(3)
  for n in 0..100_000 {
    run.put("scratch {n}", n)
    run.rewind_to(3)
  }

  run.put("scratch 7", 4)
  expect run.first_step() == 3 and run.last_step() == 4
  changes = run.store.diff(run.store.empty(), saved)
  expect changes.size == 2 and changes.has(:added("", 3)) and changes.has(:added("b", 2))
  expect run.changes(3, 4) == [:added("scratch 7", 4)]
  expect ["", "b", "scratch 7"].map(name => run.last_write(4, name)) == [3, 2, 4]
  expect run.get(4, "scratch 8") is none
}

test "a key that was removed and forgotten long ago comes back as a new one" {
  var run = new_run(each(false, true))
  run.put("x", 1)
  run.remove("x")
  for n in 3..=100_000 {
    run.put("i", n)
    run.forget_before(run.last_step() - 10)
  }

  run.put("x", 5)
  expect run.first_step() == 99_990 and run.last_step() == 100_001
  expect run.changes(100_000, 100_001) == [:added("x", 5)]
  expect run.last_write(100_001, "x") == 100_001 and run.last_write(100_000, "x") is none

  run.rewind_to(100_000)
  run.remove("x")
  expect run.last_step() == 100_001 and run.changes(100_000, 100_001).is_empty()
  expect listing(run.store, run.at(100_001)) == "i=100000"
}

test "one key's texts keep their steps while it's cut at alternate ends" {
  is_constant = each(false, true)
  var run = History<Text, Text>.with_id(hash_name(_, is_constant), 0)
  for n in 1..=1000 { run.put("k", "v{n}") }
  for _ in 0..499 {
    run.forget_before(run.first_step() + 1)
    run.rewind_to(run.last_step() - 1)
  }

  run.put("k", "new")
  expect run.first_step() == 499 and run.last_step() == 502
  for offset, value in ["v499", "v500", "v501", "new"] {
    step = 499 + offset
    expect run.get(step, "k") == value and run.last_write(step, "k") == step
  }
}
