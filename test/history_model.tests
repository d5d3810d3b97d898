// Compares a history of many keys, whose trie has full nodes, with one plain table that's replayed.
import hamt { Batch, Change }
import random
import hamt/history { History }
import ./support/checks { GaveUp }
import ./support/hashings { Hashing, hash_by }

// With `identity`, 40 keys fill the root, and 1,100 fill all its children too. With `paired`, each
// key shares its hash with another, and with `constant` the full nodes lie below six others.
type Filling = Hashing where it is :identity | :mixed | :paired | :constant

// With no value, it removes the key.
data Action { key: Int, value: Int? }

type Step = single(Action) | batch(List<Action>) | crash(List<Action>)

data Assignment { value: Int, step: Int }

// Half of the actions go to three busy keys, whose nodes' logs fill up while the others' go idle.
fn random_action(edit rng: random.Rng, key_count: Int) -> Action {
  key = rng.below(if rng.below(2) == 0 { 3 } else { key_count })
  Action { key, value: if rng.below(25) == 0 { none } else { rng.below(4) } }
}

// The first step sets nine keys in ten, so later ones, and those that crash, still bring new keys.
fn random_run(edit rng: random.Rng, key_count: Int, step_count: Int) -> List<Step> {
  var steps: List<Step> = [
    :batch(List.filled_by(key_count * 9 / 10, key => Action { key, value: 0 })),
  ]
  for _ in 0..step_count {
    steps.push(match rng.below(60) {
      0 => :batch(List.filled_by(rng.below(50), _ => random_action(edit rng, key_count)))
      1 => :crash(List.filled_by(rng.below(50), _ => random_action(edit rng, key_count)))
      2 => :batch(
        List.filled_by(key_count / 2, at => Action { key: at * 2, value: none }).first_items(40)
      )
      else => :single(random_action(edit rng, key_count))
    })
  }

  steps
}

fn act(edit batch: Batch<Int, Int>, actions: [Action]) {
  for Action { key, value } in actions {
    if value is some(number) { batch.put(key, number) } else { batch.remove(key) }
  }
}

fn record(hashing: Hashing, steps: [Step]) -> History<Int, Int> {
  var run = History<Int, Int>.new(hash_by(_, hashing))
  for step in steps {
    match step {
      :single(Action { key, value }) => if value is some(number) {
        run.put(key, number)
      } else {
        run.remove(key)
      }
      :batch(actions) => run.record((edit batch) => act(edit batch, actions))
      :crash(actions) => {
        expect run.record((edit batch) => {
          act(edit batch, actions)
          fail GaveUp {}
        }) fails GaveUp {}
      }
    }
  }

  run
}

fn change_of(key: Int, before: Assignment?, after: Assignment?) -> Change<Int, Int>? {
  match (before?.value, after?.value) {
    (none, none) => none
    (none, some(value)) => :added(key, value)
    (some(value), none) => :removed(key, value)
    (some(first), some(second)) => if first == second { none } else { :changed(key, first, second) }
  }
}

// `before` and `after` are the tables at `start` and `end`, for any key that may differ.
fn expect_changes(
  run: History<Int, Int>,
  start: Int,
  end: Int,
  keys: [(Int, Assignment?, Assignment?)],
) {
  forward = keys.filter_map(((key, before, after)) => change_of(key, before, after))
  backward = keys.filter_map(((key, before, after)) => change_of(key, after, before))
  for (from, to, expected) in [(start, end, forward), (end, start, backward)] {
    for changes in [run.changes(from, to), run.store.diff(run.at(from), run.at(to))] {
      expect changes.size == expected.size and Set.of(changes) == Set.of(expected)
    }
  }
}

fn expect_key(run: History<Int, Int>, step: Int, key: Int, expected: Assignment?) {
  expect run.get(step, key) == expected?.value and run.last_write(step, key) == expected?.step
  expect run.store.get(run.at(step), key) == expected?.value
}

test "a history with full nodes agrees with a plain table at every step" (
  hashing: Filling,
  seed: u64,
) {
  var rng = random.new(seed)
  key_count = [40, 150, 1100][rng.below(3)]
  steps = random_run(edit rng, key_count, [300, 2500][rng.below(2)])
  run = record(hashing, steps)

  var table = List<Assignment?>.filled(key_count, none), now = 0
  var (checked_step, checked_table) = (0, table)
  for step in steps {
    actions: List<Action> = match step {
      :single(action) => [action]
      :batch(all) => all
      :crash(_) => continue
    }

    now += 1
    before = Map.of(actions, action => (action.key, table[action.key]))
    for Action { key, value } in actions {
      table[key] = value.map(number => Assignment { value: number, step: now })
    }

    expect run.at(now).size() == table.count(each_key => each_key is not none)
    expect_changes(run, now - 1, now, before.map((key, earlier) => (key, earlier, table[key])))
    for key in before.keys() + [rng.below(key_count)] { expect_key(run, now, key, table[key]) }
    if now % 250 != 0 { continue }

    for key, expected in table { expect_key(run, now, key, expected) }
    listed = run.store.entries(run.at(now)).map(((key, value)) => (Int(key), Int(value))).sorted()
    expect listed
      == List.filled_by(key_count, key => key).filter_map(key => (key, try table[key]?.value))
    expect_changes(
      run,
      checked_step,
      now,
      List.filled_by(key_count, key => (key, checked_table[key], table[key])),
    )
    (checked_step, checked_table) = (now, table)
  }

  expect run.last_step() == now
}

// Keys are drawn from a range that moves on, and the lowest is removed as it does. So compactions
// drop many keys, and give their numbers to others.
test "a history that's cut agrees with plain tables, while its keys come and go" (
  hashing: Filling,
  seed: u64,
) {
  var rng = random.new(seed), run = History<Int, Int>.new(hash_by(_, hashing))
  var tables: List<Map<Int, Assignment>> = [Map()]
  (key_count, window) = ([3, 40][rng.below(2)], [0, 5, 60][rng.below(3)])
  for n in 0..400 {
    actions = List.filled_by(rng.below(4), _ => Action { key: n + rng.below(key_count), value: n })
      + [Action { key: n, value: none }]
    run.record((edit batch) => act(edit batch, actions))
    var table = tables[tables.size - 1]
    for Action { key, value } in actions {
      if value is some(number) {
        table[key] = Assignment { value: number, step: tables.size }
      } else {
        table.swap_remove(key)
      }
    }

    tables.push(table)
    run.forget_before(run.last_step() - window)
    step = run.first_step() + rng.below(run.last_step() - run.first_step() + 1)
    if rng.below(20) == 0 {
      run.rewind_to(step)
      tables.truncate(step + 1)
    }

    expect run.at(step).size() == tables[step].size
    for key in tables[step].keys() + [n / 2, n, n + rng.below(key_count)] {
      expect_key(run, step, key, tables[step].get(key))
    }
  }
}
