import ./diff
import ./slots { Edit, absent }

// These hashes part at the first digit, in the middle, at the last digit, or not at all.
const hashes: List<u32> = [0, 1, 0xf, 0x10, 0x1_0000, 0x1000_0000, 0xf000_0000, 0xffff_ffff]

// The same goes for the numbers of keys, which have to tell apart those with one hash.
const numbers: List<u32> = [0, 1, 0x10, 0x1000_0000, 0xffff_ffff]

type HashIndex = Int where 0 <= it < 8
type NumberIndex = Int where 0 <= it < 5
data TestKey { hash_index: HashIndex, number_index: NumberIndex }

fn TestKey.number(self) -> u32 { u32(@number_index * 8 + @hash_index) }

fn path_of(number: u32) -> u64 { (u64(numbers[number / 8]) << hash_bits) | hashes[number % 8] }

// In the plain tests, a key's path is its number, apart from this one's. That's the path of key 5
// until the very last digit.
const twin_of_5: u32 = 0xffff

fn plain_path(number: u32) -> u64 {
  if number == twin_of_5 { (1 << 60) | 5 } else { number }
}

fn Trie.locate_entry(
  edit self,
  root: Node,
  entry: Entry,
  key_path: fn(u32) -> u64,
) -> (Place, Entry?) {
  path = key_path(entry.key_number())
  @open(root)
  number = u32(path >> hash_bits)
  @locate(u32.wrap(path), () => number, proof_only(number))
}

fn Trie.with_entry(edit self, root: Node, entry: Entry, key_path: fn(u32) -> u64) -> Node {
  (place, found) = @locate_entry(root, entry, key_path)
  if found?.key_number() == entry.key_number() { return @rewrite_and_seal(place, entry) }

  @insert(place, entry, key_path)
  @seal()
}

fn Trie.without(edit self, root: Node, entry: Entry, key_path: fn(u32) -> u64) -> Node {
  (place, found) = @locate_entry(root, entry, key_path)
  expect found == entry
  @remove(place)
  @seal()
}

fn expect_contents(trie: Trie, root: Node, model: Map<TestKey, Entry>) {
  for hash_index in 0..8 {
    for number_index in 0..5 {
      key = TestKey { hash_index, number_index }
      expect trie.find(root, key.number(), path_of) == model.get(key)
      expect trie.find_below(root, path_of(key.number()), key.number(), proof_only([]))
        == model.get(key)
    }
  }
}

// Counts the keys under a node, and expects each child to have at least two.
fn count_folded(trie: Trie, node: Node) -> Int {
  var total = 0
  for digit in 0..32 {
    match trie.nodes.slot(node, digit) {
      :empty => {}
      :entry(_) => total += 1
      :child(child) => {
        below = count_folded(trie, child)
        expect below >= 2
        total += below
      }
    }
  }

  total
}

// A removal picks one of the keys that are there.
type Step = insert(TestKey) | remove(u8)

test "a trie agrees with a Map and stays folded, however late the paths part" (steps: List<Step>) {
  var trie = Trie.new(), root = empty_node, model = Map<TestKey, Entry>()
  for index, step in steps {
    match step {
      :insert(key) => {
        entry = Entry.new(key.number(), u32(index))
        root = trie.with_entry(root, entry, path_of)
        model[key] = entry
      }
      :remove(pick) => if not model.is_empty() {
        key = model.keys()[Int(pick) % model.size]
        root = trie.without(root, try model.swap_remove(key), path_of)
      }
    }

    expect_contents(trie, root, model)
    expect count_folded(trie, root) == model.size
  }
}

// Without patches, the words that an edit adds show which nodes it copied.
fn trie_of_whole_nodes() -> Trie { Trie { nodes: Nodes.new(max_logs: 0) } }

test "a removal folds a lone entry from the deepest level up to the root" {
  var trie = trie_of_whole_nodes()
  kept = Entry.new(5, 0)
  removed = Entry.new(twin_of_5, 0)
  both = trie.with_entry(trie.with_entry(empty_node, kept, plain_path), removed, plain_path)

  before = trie.word_count()
  root = trie.without(both, removed, plain_path)
  expect trie.nodes.slot(root, 5) == :entry(kept) and trie.word_count() - before == 2
  expect count_folded(trie, both) == 2
}

test "an insert copies one node on each level, and no others" {
  var trie = trie_of_whole_nodes(), root = empty_node
  for hash in 0..32_768 {
    root = trie.with_entry(root, Entry.new(u32(hash), 0), plain_path)
  }

  before = trie.word_count()
  _ = trie.with_entry(root, Entry.new(1234, 1), plain_path)
  expect trie.word_count() - before == 17 + 17 + 33
}

test "a diff never enters a subtree that both roots share" {
  // This child doesn't exist, so reading it would panic.
  var trie = Trie.new()
  var root = Unpacked {}
  root.set(3, :child(Node(0x7fff_ffff)))
  before = trie.nodes.add_whole(root)
  entry = Entry.new(4, 0)
  after = trie.with_entry(before, entry, plain_path)
  expect diff.between(trie, before, after, plain_path)
    == [Edit { key_number: 4, before: absent, after: 0 }]
  expect diff.between(trie, after, before, plain_path)
    == [Edit { key_number: 4, before: 0, after: absent }]
}

test "a seal and a diff reach the deepest level" {
  var trie = Trie.new()
  first = Entry.new(5, 0)
  before = trie.with_entry(empty_node, first, plain_path)

  second = Entry.new(twin_of_5, 0)
  after = trie.with_entry(before, second, plain_path)
  expect count_folded(trie, after) == 2
    and diff.between(trie, before, after, plain_path)
      == [Edit { key_number: twin_of_5, before: absent, after: 0 }]

  third = Entry.new(5, 1)
  rewritten = trie.with_entry(after, third, plain_path)
  expect diff.between(trie, after, rewritten, plain_path)
    == [Edit { key_number: 5, before: 0, after: 1 }]
}
