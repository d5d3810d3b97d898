import sim
import tasks

test "an old version keeps its values" {
  var store = Store<Text, Int>.new(hash_text)
  first = store.put(store.empty(), "x", 1)
  second = store.put(first, "x", 2)
  fork = store.put(first, "y", 3)

  expect store.get(first, "x") == 1 and not store.has(first, "y") and first.size() == 1
  expect store.get(second, "x") == 2 and not store.has(second, "y") and second.size() == 1
  expect store.get(fork, "x") == 1 and store.get(fork, "y") == 3 and fork.size() == 2
  expect not store.has(store.empty(), "x") and store.empty().size() == 0
}

test "a loop visits each key with its value" {
  var store = Store<Text, Text>.new(hash_text), version = store.empty(), lines = List<Text>()
  for name in ["a", "b", "c"] { version = store.put(version, name, name.repeat(2)) }
  for (name, value) in store.entries(store.remove(version, "b")) { lines.push("{name}={value}") }
  expect lines.sorted() == ["a=aa", "c=cc"]
}

test "a key is stored once, however often its value changes" {
  var store = Store<Text, Int>.new(hash_text), version = store.empty()
  for n in 0..100 { version = store.put(version, "counter", n) }
  expect store.keys == ["counter"]
}

test "removing a key that isn't there costs nothing" {
  var store = Store<Text, Int>.new(hash_text)
  version = store.put(store.empty(), "x", 1)
  word_count = store.trie.word_count()
  expect store.remove(version, "y") == version and store.trie.word_count() == word_count
}

fn colliding_hash(_key: Int) -> u32 { 0xdead_beef }

test "a full store refuses an edit, and keeps all that it had" {
  var store = Store<Int, Int>.new(colliding_hash), version = store.empty()
  store.capacity = 1000
  for key in 0..1000 {
    version = store.put(version, key, -key) catch Full {} { break }
  }

  word_count = store.trie.word_count()
  expect store.put(version, 0, 1) fails Full {}
  expect store.remove(version, 0) fails Full {}
  expect store.trie.word_count() == word_count and 700 < word_count <= 1000
  expect store.values.size == version.size()
  for key in 0..version.size() { expect store.get(version, key) == -key }
}

fn read_from_store(id: u32) -> Int? {
  var maker = Store<Int, Int>.new(hash_int, id: 1), reader = Store<Int, Int>.new(hash_int, id)
  _ = reader.put(reader.empty(), 1, 10)
  version = maker.put(maker.empty(), 1, 10)
  reader.get(version, 1)
}

test "a version from a store with another id is refused" {
  sim.allow_panics(1)
  expect read_from_store(1) == 10
  expect tasks.isolated(() => read_from_store(2)) fails tasks.StopReport { .. }
}
