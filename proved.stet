// The spec's rules, as tests that are proved to pass for every list of steps. They use
// only the public calls and plain Maps, so they can be read without any of the package's proofs.
//
// `batch` and `record` can only be proved for a given closure. The ones here can make any edits,
// carry on after one that's refused, and then fail.

import ./hamt { Batch, Change, Full, Store, Version }
import ./history { History }

// With no value, it removes the key.
pub data Action { key: Text, value: Int? }

// A step edits any earlier version, which is given by its place among them. In a history
// it edits the newest.
pub type Step = single(Size, Action) | batch(Size, List<Action>) | failed_batch(Size, List<Action>)

pub data GaveUp {}

// A list of steps has only so many keys, so a table can stand for any hash function.
fn hash_in(key: Text, hashes: Map<Text, u32>) -> u32 { hashes.get(key) else 0 }

data Snapshot { version: Version<Text, Int>, table: Map<Text, Int> }

// Every version holds what a copied table would, whatever is done later and whatever the hash is.
pub fn versions_hold_their_tables(
  hashes: Map<Text, u32>,
  steps: [Step],
  asked: Size,
  key: Text,
) -> Bool {
  claim result

  var store = Store<Text, Int>.with_id(hash_in(_, hashes), 0)
  Snapshot { version, table } = try_steps(edit store, steps).get(asked) else return true
  store.get(version, key) == table.get(key)
    and store.has(version, key) == table.has(key)
    and version.size() == table.size
}

// So does a batch that's still open, after any edits.
pub fn open_batch_holds_its_table(
  hashes: Map<Text, u32>,
  steps: [Step],
  from: Size,
  actions: [Action],
  key: Text,
) -> Bool {
  claim result

  var store = Store<Text, Int>.with_id(hash_in(_, hashes), 0)
  base = try_steps(edit store, steps).get(from) else return true
  var table = copy base.table, agrees = false
  _ = store.batch(base.version, (edit batch) => {
    act(edit batch, edit table, actions)
    agrees = batch.get(key) == table.get(key)
      and batch.has(key) == table.has(key)
      and batch.size() == table.size
  })

  agrees
}

// Applying the diff between any two versions to the first gives exactly the contents of the second.
pub fn diff_turns_first_into_second(
  hashes: Map<Text, u32>,
  steps: [Step],
  first: Size,
  second: Size,
  key: Text,
) -> Bool {
  claim result

  var store = Store<Text, Int>.with_id(hash_in(_, hashes), 0)
  snapshots = try_steps(edit store, steps)
  before = snapshots.get(first) else return true
  after = snapshots.get(second) else return true
  changes = store.diff(before.version, after.version)
  proof hamt.diff_leads_to_after(store, changes, before.version, after.version)
  patched = store.apply(before.version, changes) catch Full {} { return true }
  store.get(patched, key) == after.table.get(key)
}

// A history has the table of each step that succeeded, however many steps have come since.
pub fn history_holds_its_tables(
  hashes: Map<Text, u32>,
  steps: [Step],
  asked: Size,
  key: Text,
) -> Bool {
  claim result

  var run = History<Text, Int>.with_id(hash_in(_, hashes), 0)
  tables = try_run(edit run, steps)
  table = tables.get(asked) else return run.last_step() < asked
  run.get(asked, key) == table.get(key)
    and run.store.get(run.at(asked), key) == table.get(key)
    and run.at(asked).size() == table.size
    and (run.last_write(asked, key) is not none) == table.has(key)
}

// A history's `changes` has each key that differs between two steps once, with its true values.
pub fn changes_match_the_tables(
  hashes: Map<Text, u32>,
  steps: [Step],
  start: Size,
  end: Size,
  key: Text,
) -> Bool {
  claim result

  var run = History<Text, Int>.with_id(hash_in(_, hashes), 0)
  tables = try_run(edit run, steps)
  before = tables.get(start) else return true
  after = tables.get(end) else return true
  changes = run.changes(start, end)
  changes.all(change => is_true_change(change, before, after))
    and changes.count(change => key_of(change) == key) == Int(before.get(key) != after.get(key))
}

// Finding a name gives a step exactly when that step lists it, in any history, even a cut one.
pub fn name_is_found_where_it_is_listed(run: History<Text, Int>, step: Int, name: Text) -> Bool {
  claim result

  if not (run.first_step() <= step <= run.last_step()) { return true }

  (run.step_named(name) == step) == run.names_of(step).has(name)
}

fn key_of(change: Change<Text, Int>) -> Text {
  match change {
    :added(key, _) | :changed(key, _, _) | :removed(key, _) => key
  }
}

fn is_true_change(
  change: Change<Text, Int>,
  before: Map<Text, Int>,
  after: Map<Text, Int>,
) -> Bool {
  match change {
    :added(key, value) => not before.has(key) and after.get(key) == value
    :changed(key, first, second) => before.get(key) == first and after.get(key) == second
    :removed(key, value) => before.get(key) == value and not after.has(key)
  }
}

// Returns the table of each step that the history adds, after that of step 0.
fn try_run(edit run: History<Text, Int>, steps: [Step]) -> List<Map<Text, Int>> {
  proved require run.is_valid() and run.is_new()
  claim run.is_valid() and run.first_step() == 0 and result.size == run.last_step() + 1
  claim every at, table in result { step_holds(run, at, table) }

  var tables: List<Map<Text, Int>> = [Map()]
  for step in steps {
    invariant run.is_valid() and run.first_step() == 0 and tables.size == run.last_step() + 1
    invariant every at, table in tables { step_holds(run, at, table) }

    var table = tables[tables.size - 1]
    is_added = match step {
      :single(_, action) => try_to_add(edit run, edit table, action)
      :batch(_, actions) => try_to_record(edit run, edit table, actions, false)
      :failed_batch(_, actions) => try_to_record(edit run, edit table, actions, true)
    }

    if is_added { tables.push(table) }
  }

  tables
}

fn try_to_add(edit run: History<Text, Int>, edit table: Map<Text, Int>, action: Action) -> Bool {
  proved require run.is_valid() and step_holds(run, run.last_step(), table)
  claim if result {
    run.has_one_more_step(old run) and step_holds(run, run.last_step(), table)
  } else {
    identical(run, old run)
  }

  {
    if action.value is some(value) { run.put(action.key, value) } else { run.remove(action.key) }
  } catch Full {} {
    return false
  }

  act_on_table(edit table, action)
  true
}

// A step is added unless the closure fails, and then nothing is left behind.
fn try_to_record(
  edit run: History<Text, Int>,
  edit table: Map<Text, Int>,
  actions: [Action],
  gives_up: Bool,
) -> Bool {
  proved require run.is_valid() and step_holds(run, run.last_step(), table)
  claim run.remembers(old run) and result != gives_up
  claim if result {
    run.has_one_more_step(old run) and step_holds(run, run.last_step(), table)
  } else {
    run.has_only_what_was_in(old run)
  }

  run.record((edit batch) => {
    act(edit batch, edit table, actions)
    if gives_up { fail GaveUp {} }
  }) catch GaveUp {} {
    proof history.failed_step_leaves_nothing(old run, run)
    return false
  }

  true
}

// Returns each version that the steps make, beside its table.
fn try_steps(edit store: Store<Text, Int>, steps: [Step]) -> List<Snapshot> {
  proved require store.is_valid()
  claim store.is_valid() and every snapshot in result { holds(store, snapshot) }

  var snapshots: List<Snapshot> = [Snapshot { version: store.empty(), table: Map() }]
  for step in steps {
    invariant store.is_valid() and every snapshot in snapshots { holds(store, snapshot) }

    made = match step {
      :single(from, action) => try_action(edit store, snapshots.get(from) else continue, action)
      :batch(from, actions) =>
        try_batch(edit store, snapshots.get(from) else continue, actions, false)
      :failed_batch(from, actions) =>
        try_batch(edit store, snapshots.get(from) else continue, actions, true)
    }

    if made is some(snapshot) { snapshots.push(snapshot) }
  }

  snapshots
}

fn try_action(edit store: Store<Text, Int>, base: Snapshot, action: Action) -> Snapshot? {
  proved require store.is_valid() and holds(store, base)
  claim store.remembers(old store)
  claim if result is some(made) { holds(store, made) } else { store.is_nearly_full() }

  var table = base.table
  version = {
    if action.value is some(value) {
      store.put(base.version, action.key, value)
    } else {
      store.remove(base.version, action.key)
    }
  } catch Full {} {
    return none
  }

  act_on_table(edit table, action)
  Snapshot { version, table }
}

// A batch fails just when its closure does, and then leaves nothing behind.
fn try_batch(
  edit store: Store<Text, Int>,
  base: Snapshot,
  actions: [Action],
  gives_up: Bool,
) -> Snapshot? {
  proved require store.is_valid() and holds(store, base)
  claim store.remembers(old store) and (result is none) == gives_up
  claim if result is some(made) {
    holds(store, made)
  } else {
    store.has_only_what_was_in(old store)
  }

  var table = base.table
  version = store.batch(base.version, (edit batch) => {
    act(edit batch, edit table, actions)
    if gives_up { fail GaveUp {} }
  }) catch GaveUp {} {
    return none
  }

  Snapshot { version, table }
}

// Makes each edit in both, unless the batch refuses it.
fn act(edit batch: Batch<Text, Int>, edit table: Map<Text, Int>, actions: [Action]) {
  spec is_fair = (old batch).is_valid()
  claim if is_fair { batch.continues(old batch) }
  claim if is_fair and batch_holds(old batch, old table) { batch_holds(batch, table) }

  for action in actions {
    invariant if is_fair { batch.continues(old batch) }
    invariant if is_fair and batch_holds(old batch, old table) { batch_holds(batch, table) }

    {
      if action.value is some(value) {
        batch.put(action.key, value)
      } else {
        batch.remove(action.key)
      }
    } catch Full {} {
      continue
    }

    act_on_table(edit table, action)
  }
}

fn act_on_table(edit table: Map<Text, Int>, action: Action) {
  if action.value is some(value) {
    table[action.key] = value
  } else {
    _ = table.swap_remove(action.key)
  }
}

spec fn holds(store: Store<Text, Int>, snapshot: Snapshot) -> Bool {
  store.owns(snapshot.version)
    and snapshot.version.size() == snapshot.table.size
    and every key: Text {
      store.lookup(snapshot.version, key) == snapshot.table.get(key)
    }
}

spec fn step_holds(run: History<Text, Int>, step: Int, table: Map<Text, Int>) -> Bool {
  run.version_at(step).size() == table.size
    and every key: Text { run.lookup(step, key) == table.get(key) }
}

spec fn batch_holds(batch: Batch<Text, Int>, table: Map<Text, Int>) -> Bool {
  batch.size() == table.size and every key: Text { batch.lookup(key) == table.get(key) }
}
