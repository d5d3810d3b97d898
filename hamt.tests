import sim
import tasks

test "an old version keeps its values" {
  var store = Store<Text, Int>.new(hash_text)
  first = store.put(store.empty(), "x", 1)
  second = store.put(first, "x", 2)
  fork = store.put(first, "y", 3)

  expect store.get(first, "x") == 1 and not store.has(first, "y") and first.size() == 1
  expect store.get(second, "x") == 2 and not store.has(second, "y") and second.size() == 1
  expect store.get(fork, "x") == 1 and store.get(fork, "y") == 3 and fork.size() == 2
  expect not store.has(store.empty(), "x") and store.empty().size() == 0
}

test "a loop visits each key with its value" {
  var store = Store<Text, Text>.new(hash_text), version = store.empty(), lines = List<Text>()
  for name in ["a", "b", "c"] { version = store.put(version, name, name.repeat(2)) }
  for (name, value) in store.entries(store.remove(version, "b")) { lines.push("{name}={value}") }
  expect lines.sorted() == ["a=aa", "c=cc"]
}

test "a key is stored once, however often it's changed or removed" {
  var store = Store<Text, Int>.new(hash_text), version = store.empty()
  for n in 0..100 { version = store.put(version, "counter", n) }
  _ = store.put(store.remove(version, "counter"), "counter", 0)
  expect store.keys.by_number == ["counter"]
}

test "removing a key that isn't there costs nothing" {
  var store = Store<Text, Int>.new(hash_text)
  version = store.put(store.empty(), "x", 1)
  word_count = store.trie.word_count()
  expect store.remove(version, "y") == version and store.trie.word_count() == word_count
}

// The keys are those from 0 up to `count`, and each is its own value.
fn numbers(edit store: Store<Int, Int>, count: Int) -> Version<Int, Int> {
  store.batch(store.empty(), (edit batch) => for key in 0..count { batch.put(key, key) })
}

fn identity_hash(key: Int) -> u32 { u32(key) }

test "a sealed batch keeps only the nodes that its version needs" {
  var store = Store<Int, Int>.new(identity_hash)
  _ = store.batch(store.empty(), (edit batch) => {
    for key in 0..3000 { batch.put(key, 0) }
    for key in 1024..3000 { batch.remove(key) }
  })

  // That leaves the empty node, a full root and its 32 full children.
  expect store.trie.word_count() == 1 + 17 + 32 * 33
}

test "a batch changes its own nodes and values in place" {
  var store = Store<Int, Int>.new(identity_hash)
  first = numbers(edit store, 1024)
  word_count = store.trie.word_count()
  second = store.batch(first, (edit batch) => {
    for round in 0..100 {
      for key in 0..32 { batch.put(key * 32, round) }
      expect batch.store.trie.word_count() == word_count
    }
  })

  // That's one log of patches for the root, and one for the child.
  expect store.trie.word_count() == word_count + 2 * 16 and store.values.count == 1024 + 32
  expect store.get(first, 32) == 32 and store.get(second, 32) == 99
}

test "a batch that edits nothing returns the version that it was given" {
  var store = Store<Int, Int>.new(hash_int)
  version = numbers(edit store, 10)
  expect store.batch(version, (edit batch) => batch.remove(10)) == version
}

fn all_values(store: Store<Int, Int>) -> (Int, List<List<Int>>) {
  (
    store.values.count,
    store.values.columns.map(
      column => List.filled_by(column.writes.end(), write => Int(column.writes.get(write)))
    ),
  )
}

test "a batch that fills the store leaves nothing behind" {
  var store = Store<Int, Int>.new(hash_int)
  store.capacity = 2000
  version = numbers(edit store, 10)
  before = (copy store.trie.nodes, copy store.keys.by_number, all_values(store))
  expect numbers(edit store, 5000) fails Full {}
  expect (store.trie.nodes, store.keys.by_number, all_values(store)) == before
  expect store.get(store.put(version, 10, 10), 9) == 9
}

test "a key that's removed and put back is only reported if its value differs" {
  var store = Store<Text, Int>.new(hash_text)
  first = store.put(store.empty(), "x", 1)
  without = store.remove(first, "x")
  same = store.put(without, "x", 1)
  other = store.put(without, "x", 2)
  expect store.diff(first, without) == [:removed("x", 1)]
  expect store.diff(first, same).is_empty()
  expect store.diff(first, other) == [:changed("x", 1, 2)]
}

test "a diff of floats by their bits keeps the sign of zero, and takes a NaN for itself" {
  var store = Store<Text, F64>.new(hash_text)
  before = store.put(store.put(store.empty(), "zero", 0.0), "nan", F64.nan())
  after = store.put(store.put(before, "zero", -0.0), "nan", F64.nan())
  changes = store.diff_by(before, after, (first, second) => first.bits() == second.bits())
  patched = store.apply(before, changes)
  expect changes.size == 1 and store.get(patched, "zero")?.bits() == 1 << 63
}

test "a diff can be applied in a store that hashes differently" {
  var source = Store<Int, Int>.new(hash_int), target = Store<Int, Int>.new(colliding_hash, id: 1)
  version = numbers(edit source, 100)
  copied = target.apply(target.empty(), source.diff(source.empty(), version))
  expect copied.size() == 100 and 100.all_below(key => target.get(copied, key) == key)
}

fn colliding_hash(_key: Int) -> u32 { 0xdead_beef }

test "a full store refuses an edit, and keeps all that it had" {
  var store = Store<Int, Int>.new(colliding_hash), version = store.empty()
  store.capacity = 1000
  for key in 0..1000 {
    version = store.put(version, key, -key) catch Full {} { break }
  }

  word_count = store.trie.word_count()
  expect store.put(version, 0, 1) fails Full {}
  expect store.remove(version, 0) fails Full {}
  expect store.trie.word_count() == word_count and 570 < word_count <= 1000
  expect store.values.count == version.size()
  for key in 0..version.size() { expect store.get(version, key) == -key }
}

test "in a full store, a batch can still do what needs no room" {
  var store = Store<Int, Int>.new(hash_int)
  first = numbers(edit store, 10)
  second = store.batch(first, (edit batch) => {
    batch.put(0, 1)
    batch.store.capacity = 0
    batch.put(0, 2)
    batch.remove(10)
    expect batch.put(1, 2) fails Full {}
    expect batch.put(10, 2) fails Full {}
    expect batch.remove(1) fails Full {}
  })

  expect store.diff(first, second) == [:changed(0, 0, 2)] and store.remove(second, 10) == second
}

fn read_from_store(id: u32) -> Int? {
  var maker = Store<Int, Int>.new(hash_int, id: 1), reader = Store<Int, Int>.with_id(hash_int, id)
  _ = reader.put(reader.empty(), 1, 10)
  version = maker.put(maker.empty(), 1, 10)
  reader.get(version, 1)
}

test "a version from a store with another id is refused" {
  sim.allow_panics(1)
  expect read_from_store(1) == 10
  expect tasks.isolated(() => read_from_store(2)) fails tasks.StopReport { .. }
}

type Call = get | entries | put | remove | batch | diff_from | diff_to | apply

// Both stores have the same nodes, so nothing but their ids tells their versions apart.
fn mix_up_versions(call: Call) {
  var maker = Store<Int, Int>.new(hash_int), other = Store<Int, Int>.new(hash_int)
  own = other.put(other.empty(), 1, 20)
  foreign = maker.put(maker.empty(), 1, 10)
  match call {
    :get => _ = other.get(foreign, 2)
    :entries => _ = other.entries(foreign).count()
    :put => _ = other.put(foreign, 2, 0)
    :remove => _ = other.remove(foreign, 2)
    :batch => _ = other.batch(foreign, (edit batch) => batch.remove(2))
    :diff_from => _ = other.diff(foreign, own)
    :diff_to => _ = other.diff(own, foreign)
    :apply => _ = other.apply(foreign, [])
  }
}

test "two stores that were given no ids refuse each other's versions" {
  sim.allow_panics(1)
  call = each(Call.all)
  expect tasks.isolated(() => mix_up_versions(call)) fails tasks.StopReport { .. }
}

fn swap_batches() {
  var first = Store<Int, Int>.new(hash_int), second = Store<Int, Int>.new(hash_int)
  _ = first.batch(first.empty(), (edit outer) => {
    _ = second.batch(second.empty(), (edit inner) => swap(edit outer, edit inner))
  })
}

test "a store refuses another store's batch" {
  sim.allow_panics(1)
  expect tasks.isolated(() => swap_batches()) fails tasks.StopReport { .. }
}

test "changing one of 32,768 keys starts three logs, which take the next 62 changes too" {
  var store = Store<Int, Int>.new(identity_hash)
  var version = numbers(edit store, 32_768)
  before = store.trie_bytes()
  for value in 0..63 {
    version = store.put(version, 1234, value)
    expect store.trie_bytes() - before == 3 * 128
  }
}

test "a batch keeps at most one value for each key" {
  var store = Store<Text, Int>.new(hash_text)
  first = store.put(store.empty(), "kept", 1)
  second = store.batch(
    first,
    (edit batch) => for round in 2..=5 {
      batch.remove("kept")
      batch.put("kept", round)
      batch.put("dropped", round)
      batch.remove("dropped")
    },
  )

  expect store.values.count == 2 and store.diff(first, second) == [:changed("kept", 1, 5)]
}
