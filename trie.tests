import ./nodes { empty_node }

// These hashes part at the first digit, in the middle, at the last digit, or not at all.
const hashes: List<u32> = [0, 1, 0xf, 0x10, 0x1_0000, 0x1000_0000, 0xf000_0000, 0xffff_ffff]

// The same goes for the numbers of keys, which have to tell apart those with one hash.
const numbers: List<u32> = [0, 1, 0x10, 0x1000_0000, 0xffff_ffff]

type HashIndex = Int where 0 <= it < 8
type NumberIndex = Int where 0 <= it < 5
data TestKey { hash_index: HashIndex, number_index: NumberIndex }

fn TestKey.hash(self) -> u32 { hashes[@hash_index] }

fn TestKey.number(self) -> u32 { numbers[@number_index] }

fn Trie.find_key(self, root: Node, key: TestKey) -> Entry? {
  @find(root, key.hash(), number => number == key.number())
}

fn expect_contents(trie: Trie, root: Node, model: Map<TestKey, Entry>) {
  for hash_index in 0..8 {
    for number_index in 0..5 {
      key = TestKey { hash_index, number_index }
      expect trie.find_key(root, key) == model.get(key)
    }
  }
}

test "a trie agrees with a Map, however late the paths part" (keys: List<TestKey>) {
  var trie = Trie.new(), root = empty_node, model = Map<TestKey, Entry>()
  for key in keys {
    entry = trie.new_entry(key.hash(), key.number())
    root = trie.insert(root, entry)
    model[key] = entry
    expect_contents(trie, root, model)
  }
}

test "an insert copies one node on each level, and no others" {
  var trie = Trie.new(), root = empty_node
  for hash in 0..4096 { root = trie.insert(root, trie.new_entry(u32(hash), 0)) }

  before = trie.word_count()
  _ = trie.insert(root, trie.new_entry(1234, 0))
  expect trie.word_count() - before == 3 * 17
}
