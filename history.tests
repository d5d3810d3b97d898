import random
import sim
import tasks
import ./hamt

test "a debugger can look at any step, and go back to a write" {
  var run = History<Text, Int>.new(hamt.hash_text)
  run.put("total", 0)
  run.record((edit call) => {
    call.put("a", 3)
    call.put("b", 4)
  })

  run.put("total", 7)
  run.remove("a")

  expect run.last_step() == 4 and run.at(0).size() == 0
  expect run.get(2, "total") == 0 and run.get(4, "total") == 7
  expect run.changes(4, 3) == [:added("a", 3)]
  expect run.changes(2, 3) == [:changed("total", 0, 7)]
  expect run.last_write(4, "b") == 2 and run.last_write(4, "a") is none
}

fn read_from(take reader: History<Int, Int>, take maker: History<Int, Int>) -> Int? {
  reader.put(1, 20)
  maker.put(1, 10)
  reader.store.get(maker.at(1), 1)
}

test "a history refuses another history's version" {
  sim.allow_panics(2)
  expect tasks.isolated(
    () => read_from(History.new(hamt.hash_int), History.new(hamt.hash_int))
  ) fails tasks.StopReport { .. }
  expect tasks.isolated(
    () => read_from(History.with_id(hamt.hash_int, 1), History.with_id(hamt.hash_int, 2))
  ) fails tasks.StopReport { .. }
}

// Every answer that a history gives about its steps.
fn answers(
  run: History<Int, Int>,
  key_count: Int,
) -> List<(Version<Int, Int>, List<Change<Int, Int>>, List<(Int?, Int?)>)> {
  List.filled_by(
    run.last_step() + 1,
    step => (
      run.at(step),
      run.changes(max(step - 1, 0), step),
      List.filled_by(
        key_count,
        key => (run.get(step, key).map(value => Int(value)), run.last_write(step, key)),
      ),
    ),
  )
}

test "a step that doesn't fit leaves a history as it was" {
  var run = History.of(hamt.small_store(1000)), key_count = 0
  loop {
    run.put(key_count, key_count) catch Full {} { break }
    key_count += 1
  }

  before = answers(run, key_count + 1)
  expect run.put(0, 1) fails Full {}
  expect run.remove(0) fails Full {}
  expect run.record((edit batch) => batch.put(key_count, 1)) fails Full {}
  expect run.last_step() == key_count > 10 and answers(run, key_count + 1) == before
}

test "a full history's steps can be named, which changes no other answer" {
  var run = History.of(hamt.small_store(1000))
  loop {
    run.put(run.last_step() % 20, run.last_step()) catch Full {} { break }
  }

  before = answers(run, 20)
  for step in 0..=run.last_step() { expect run.name_step(step, "{step}") }
  expect answers(run, 20) == before
}

type Name = x | y | z
type Action = put(Name, Bool) | remove(Name)
type Step = single(Action) | batch(List<Action>) | crash(List<Action>)

// A cut says how many steps to drop, modulo how many there are. `label` picks a kept step and one
// of `label_texts` in the same way.
type Move = add(Step) | rewind(u8) | forget(u8) | compact | label(u8, u8)

const label_texts: List<Text> = ["", "x", "X", "x ", "\u{e9}", "e\u{301}"]

data Crashed {}

// Two of the three names collide.
fn hash_name(name: Name) -> u32 { u32(Int(name) / 2) }

data Assignment { value: Bool, step: Int }

// The plain version of a history: a table for every step, which notes each value's step.
// It never forgets a table, and only notes which step is the first.
type Model {
  run: History<Name, Bool>,
  tables: List<Map<Name, Assignment>>,
  first: Int = 0,
  bookmarks: List<Bookmark> = [],
  labels: List<Label> = [],
}

// A name that a kept step was given.
data Label { text: Text, step: Int }

// A version that was taken when its step was the newest.
data Bookmark { version: Version<Name, Bool>, step: Int, is_rewound: Bool = false }

fn Model.new() -> Model { Model { run: History.new(hash_name), tables: [Map()] } }

fn act(edit batch: Batch<Name, Bool>, actions: [Action]) {
  for action in actions {
    match action {
      :put(name, value) => batch.put(name, value)
      :remove(name) => batch.remove(name)
    }
  }
}

fn Model.take_step(edit self, step: Step) {
  match step {
    :single(action) => {
      match action {
        :put(name, value) => @run.put(name, value)
        :remove(name) => @run.remove(name)
      }

      @add_table([action])
    }
    :batch(actions) => {
      @run.record((edit batch) => act(edit batch, actions))
      @add_table(actions)
    }
    :crash(actions) => {
      expect @run.record((edit batch) => {
        act(edit batch, actions)
        fail Crashed {}
      }) fails Crashed {}
    }
  }
}

fn Model.add_table(edit self, actions: [Action]) {
  var table = @tables[@tables.size - 1]
  for action in actions {
    match action {
      :put(name, value) => table[name] = Assignment { value, step: @tables.size }
      :remove(name) => _ = table.swap_remove(name)
    }
  }

  @bookmarks.push(Bookmark { version: @run.at(@tables.size), step: @tables.size })
  @tables.push(table)
}

fn Model.make_move(edit self, move: Move) {
  kept = @tables.size - @first
  match move {
    :add(step) => @take_step(step)
    :compact => @run.compact()
    :rewind(count) => {
      @tables.truncate(@tables.size - count % kept)
      @run.rewind_to(@tables.size - 1)
      for edit bookmark in @bookmarks {
        if bookmark.step >= @tables.size { bookmark.is_rewound = true }
      }
    }
    :forget(count) => {
      @first += count % kept
      @run.forget_before(@first)
    }
    :label(offset, choice) => {
      label = Label { text: label_texts[choice % label_texts.size], step: @first + offset % kept }
      is_free = @labels.all(other => other.text != label.text)
      expect @run.name_step(label.step, label.text) == is_free
      if is_free { @labels.push(label) }
    }
  }

  @labels = @labels.filter(label => @first <= label.step < @tables.size)
}

fn Model.expect_changes(self, start: Int, end: Int) {
  var expected = Set<Change<Name, Bool>>()
  for name in Name.all {
    match (@tables[start].get(name)?.value, @tables[end].get(name)?.value) {
      (none, none) => {}
      (none, some(after)) => expected.add(:added(name, after))
      (some(before), none) => expected.add(:removed(name, before))
      (some(before), some(after)) => if before != after {
        expected.add(:changed(name, before, after))
      }
    }
  }

  for changes in [@run.changes(start, end), @run.store.diff(@run.at(start), @run.at(end))] {
    expect changes.size == expected.size and Set.of(changes) == expected
  }
}

fn Model.expect_agreement(self) {
  expect @run.last_step() == @tables.size - 1 and @run.first_step() == @first
  for text in label_texts {
    expect @run.step_named(text) == @labels.first_where(label => label.text == text)?.step
  }

  for step in @first..@tables.size {
    table = @tables[step]
    expect @run.names_of(step)
      == @labels.filter(label => label.step == step).map(label => label.text)
    expect @run.at(step).size() == table.size
    for name in Name.all {
      expect @run.get(step, name) == table.get(name)?.value
      expect @run.store.get(@run.at(step), name) == table.get(name)?.value
      expect @run.last_write(step, name) == table.get(name)?.step
    }

    for earlier in [max(step - 1, @first), (@first + step) / 2] {
      @expect_changes(earlier, step)
      @expect_changes(step, earlier)
    }
  }

  for Bookmark { version, step, is_rewound } in @bookmarks {
    is_kept = step >= @first and not is_rewound
    expect @run.store.accepts(version) == is_kept
    if not is_kept { continue }

    expect @run.store.diff(version, @run.at(step)).is_empty()
    expect Map.of_pairs(@run.store.entries(version).map(((name, value)) => (copy name, copy value)))
      == Map.of_pairs(@tables[step].map((name, assignment) => (name, assignment.value)))
  }
}

test "a history agrees with tables that note each value's step" (steps: List<Step>) {
  var model = Model.new()
  for step in steps { model.take_step(step) }
  model.expect_agreement()
}

test "the same holds past the last step that can be indexed" (steps: List<Step>) {
  var model = Model.new()
  model.run.journal.last_indexed = u32(steps.size / 2)
  for step in steps { model.take_step(step) }
  model.expect_agreement()
}

// Generated lists are too short to fill a log. Here a run of puts is only seldom interrupted.
test "the same holds in a long run" (seed: u64, interruptions: Map<u8, Step>) {
  var model = Model.new(), rng = random.new(seed)
  for at in 0..=u8.max_value() {
    model.take_step(
      interruptions.get(at) else :single(:put(Name.all[rng.below(3)], rng.below(2) == 0))
    )
  }

  model.expect_agreement()
}

test "the same holds after any mix of steps and cuts" (moves: List<Move>, last_indexed: u8?) {
  var model = Model.new()
  if last_indexed is some(limit) { model.run.journal.last_indexed = limit % 8 }
  for move in moves {
    model.make_move(move)
    model.expect_agreement()
  }
}

test "the same holds in a long run with cuts" (seed: u64, interruptions: Map<u8, Move>) {
  var model = Model.new(), rng = random.new(seed)
  for at in 0..=u8.max_value() {
    model.make_move(
      interruptions.get(at) else :add(:single(:put(Name.all[rng.below(3)], rng.below(2) == 0)))
    )
  }

  model.expect_agreement()
}

test "steps past five billion are cut and searched like any others" {
  var run = History<Text, Int>.new(hamt.hash_text)
  far = 5_000_000_000
  run.origin = far
  run.store.forget_before(far)
  for n in 1..=9 {
    run.put(if n == 2 { "rare" } else { "busy" }, n)
  }

  bookmark = run.at(far + 6)
  expect run.name_step(far + 6, "bookmark")
  run.forget_before(far + 5)
  run.rewind_to(far + 7)
  run.compact()
  run.put("busy", 0)
  expect run.last_step() == far + 8 and run.last_position() == 5
  expect run.last_write(far + 8, "rare") == far + 2 and run.last_write(far + 8, "busy") == far + 8
  expect run.store.diff(bookmark, run.at(far + 8)) == [:changed("busy", 6, 0)]
  expect run.step_named("bookmark") == far + 6 and run.names_of(far + 6) == ["bookmark"]
}

unique type Ticket { number: Int }

test "values that can't be copied or compared outlast a compaction" {
  var run = History<Int, Ticket>.new(hamt.hash_int)
  for number in 1..=9 { run.put(number % 3, Ticket { number }) }
  run.forget_before(5)
  run.rewind_to(7)
  run.compact()
  expect run.get(5, 0)?.number == 3 and run.get(7, 1)?.number == 7
}

test "a full history can be cut at either end, and then goes on" {
  var run = History.of(hamt.small_store(each(1000, 5000)))
  key_count = each(1, 20)
  loop {
    run.put(run.last_step() % key_count, run.last_step()) catch Full {} { break }
  }

  kept = run.last_step() / 4
  if each(false, true) { run.rewind_to(kept) } else { run.forget_before(run.last_step() - kept) }
  for n in 0..kept { run.put(n % key_count, -1) }
  expect run.last_step() - run.first_step() == 2 * kept and run.get(run.last_step(), 0) == -1
}

test "a history with a modest window never fills" {
  var run = History.of(hamt.small_store(2000))
  for key in 0..10_000 {
    run.put(key, key)
    run.remove(key - 1)
    run.forget_before(run.last_step() - 20)
  }

  expect run.get(20_000, 9999) == 9999
}

// A compaction replays each position that it leaves, and resets the waste.
test "compactions replay at most a few steps for each one that's dropped" {
  (sharing, key_count, window) = (each(1, 2, 3, 5000), each(1, 2000), each(0, 1000))
  var run = History<Int, Int>.new(shared_hash(_, sharing)), replayed = 0
  for n in 0..20_000 {
    run.put(n % key_count, n)
    run.forget_before(run.last_step() - window)
    if run.first_step() > 0 and run.waste.items == 0 { replayed += run.last_position() }
  }

  expect 0 < replayed < 4 * run.first_step()
}

fn shared_hash(key: Int, sharing: Int) -> u32 { hamt.hash_int(key / sharing) }
