// Stores a trie's sealed nodes, one after another, in a single list of 64-bit words.
//
// A node is a header, then a word for each entry, and then half a word for each child, both in the
// order of their digits. The header holds two bitmaps with a bit for each of the 32 digits: the low
// one marks the slots that hold an entry, and the high one those that hold a child.

internal const digit_bits = 5
internal const slot_count = 32
internal const max_node_words = 1 + slot_count

internal type Digit = Int where 0 <= it < slot_count

// The position of a node's header. Versions share a subtree exactly when they have the same Node.
internal type Node = distinct u32

internal const empty_node = Node(0)

// Names a key and a value, which are stored elsewhere: the key by its number, and the value by how
// many were written to that key before it.
internal type Entry = distinct u64

internal fn Entry.new(key_number: u32, write: u32) -> Entry {
  Entry((u64(key_number) << 32) | write)
}

internal fn Entry.key_number(self) -> u32 { u32(u64(self) >> 32) }

internal fn Entry.write(self) -> u32 { u32.wrap(u64(self)) }

internal type Slot = empty | entry(Entry) | child(Node)

// A node with a word for every digit, so that a slot can be changed without moving the others. A
// child is the low half of its word, and the word of an empty slot means nothing.
internal data Unpacked {
  entries: u32 = 0,
  children: u32 = 0,
  words: [u64; slot_count] = [0; slot_count],
}

internal inline fn Unpacked.slot(self, digit: Digit) -> Slot {
  if has_digit(@children, digit) { return :child(Node(u32.wrap(@words[digit]))) }
  if has_digit(@entries, digit) { :entry(Entry(@words[digit])) } else { :empty }
}

internal inline fn Unpacked.set(edit self, digit: Digit, slot: Slot) {
  @entries = (@entries & ~bit_of(digit)) | (u32(slot is :entry(_)) << digit)
  @children = (@children & ~bit_of(digit)) | (u32(slot is :child(_)) << digit)
  match slot {
    :empty => {}
    :entry(entry) => @words[digit] = u64(entry)
    :child(child) => @words[digit] = u32(child)
  }
}

// Returns the node's entry, if it has one and nothing else.
internal fn Unpacked.lone_entry(self) -> Entry? {
  if @children != 0 or @entries.count_ones() != 1 { return none }
  Entry(@words[@entries.trailing_zeros()])
}

internal type Nodes { words: List<u64> }
  claim every method { @keeps(old self) }

// Every word that `earlier` had is still the same.
internal spec fn Nodes.keeps(self, earlier: Nodes) -> Bool {
  earlier.words.size <= @words.size and every at, word in earlier.words { @words[at] == word }
}

internal fn Nodes.new() -> Nodes { Nodes { words: [0] } }

internal fn Nodes.word_count(self) -> Size { @words.size }

internal inline fn Nodes.slot(self, node: Node, digit: Digit) -> Slot {
  (entries, children) = @bitmaps(node)
  first = Int(node) + 1
  if has_digit(children, digit) {
    return :child(@child_at(first + entries.count_ones(), rank(children, digit)))
  }

  if has_digit(entries, digit) {
    :entry(Entry(@words[first + rank(entries, digit)]))
  } else {
    :empty
  }
}

internal fn Nodes.unpack(self, node: Node, edit into: Unpacked) {
  var (entries, children) = @bitmaps(node), at = Int(node) + 1, index = 0
  into.entries = entries
  into.children = children
  while pop_digit(edit entries) is some(digit) {
    into.words[digit] = @words[at]
    at += 1
  }

  while pop_digit(edit children) is some(digit) {
    into.words[digit] = u32(@child_at(at, index))
    index += 1
  }
}

fn Nodes.bitmaps(self, node: Node) -> (u32, u32) {
  header = @words[Int(node)]
  (u32.wrap(header), u32(header >> 32))
}

// `start` is where a node's children begin.
fn Nodes.child_at(self, start: Int, index: Int) -> Node {
  Node(u32.wrap(@words[start + (index >> 1)] >> (32 * (index & 1))))
}

internal fn Nodes.add(edit self, node: Unpacked) -> Node {
  start = @words.size
  @words.push((u64(node.children) << 32) | node.entries)

  var entries = node.entries, children = node.children
  while pop_digit(edit entries) is some(digit) { @words.push(node.words[digit]) }
  while pop_digit(edit children) is some(digit) {
    second = if pop_digit(edit children) is some(next) { node.words[next] <<% 32 } else { 0 }
    @words.push(second | u32.wrap(node.words[digit]))
  }

  Node(u32(start))
}

// Returns a bitmap of the digits whose slots aren't empty.
internal fn Nodes.digits(self, node: Node) -> u32 {
  (entries, children) = @bitmaps(node)
  entries | children
}

// Returns a bitmap of the digits at which two nodes have different slots.
internal fn Nodes.differing_digits(self, first: Node, second: Node) -> u32 {
  var digits = @digits(first) | @digits(second), differing = u32(0)
  while pop_digit(edit digits) is some(digit) {
    differing |= u32(@slot(first, digit) != @slot(second, digit)) << digit
  }

  differing
}

// Removes the lowest digit from a bitmap, and returns it.
internal inline fn pop_digit(edit digits: u32) -> Digit? {
  if digits == 0 { return none }
  digit = digits.trailing_zeros()
  digits &= digits - 1
  digit
}

internal fn bit_of(digit: Digit) -> u32 { u32(1) << digit }

internal fn has_digit(digits: u32, digit: Digit) -> Bool { ((digits >> digit) & 1) == 1 }

// How many of a bitmap's digits are below this one.
fn rank(digits: u32, digit: Digit) -> Int { (digits & (bit_of(digit) - 1)).count_ones() }
