// Stores a trie's nodes, one after another, in a single list of 64-bit words.
//
// A node is a header and then one word for each slot that's in use, in the order of their digits.
// The header holds two bitmaps with a bit for each of the 16 digits: the low one marks the slots
// that hold an entry, and the high one those that hold a child.
//
// Nodes have 16 slots and not the usual 32, because that makes a copied path about a third smaller,
// and lets both bitmaps share a word.

internal const digit_bits = 4
internal const max_node_words = 17
internal const max_levels = 16

internal type Digit = Int where 0 <= it < 16
type Levels = Int where 0 <= it <= max_levels

// The position of a node's header. Versions share a subtree exactly when they have the same Node.
internal type Node = distinct u32

// Names a key and a value, which are stored elsewhere: the key by its number, and the value by how
// many were written to that key before it.
internal type Entry = distinct u64

internal fn Entry.new(key_number: u32, write: u32) -> Entry {
  Entry((u64(key_number) << 32) | write)
}

internal fn Entry.key_number(self) -> u32 { u32(u64(self) >> 32) }

internal fn Entry.write(self) -> u32 { u32.wrap(u64(self)) }

internal type Slot = empty | entry(Entry) | child(Node)

internal const empty_node = Node(0)

// While a batch is open, the nodes from `batch_start` on are fresh. Each has room for all of its
// slots, and is changed in place. Every other node is sealed.
internal type Nodes { words: List<u64>, batch_start: Size? = none }
  claim @sealed_size() <= @words.size
  claim every method except [add_copy, finish_node] { @keeps(old self) }

spec fn Nodes.sealed_size(self) -> Int { @batch_start else @words.size }

// Every word that was sealed in `earlier` is still sealed, and is the same.
internal spec fn Nodes.keeps(self, earlier: Nodes) -> Bool {
  earlier.sealed_size() <= @sealed_size()
    and every at in 0..earlier.sealed_size() { @words[at] == earlier.words[at] }
}

internal fn Nodes.new() -> Nodes { Nodes { words: [0] } }

internal fn Nodes.word_count(self) -> Size { @words.size }

internal fn Nodes.slot(self, node: Node, digit: Digit) -> Slot {
  header = @words[Int(node)]
  if not has_digit(used_digits(header), digit) { return :empty }

  word = @words[Int(node) + slot_offset(header, digit)]
  if has_digit(entry_digits(header), digit) { :entry(Entry(word)) } else { :child(Node(u32(word))) }
}

// Returns a bitmap of the digits whose slots aren't empty.
internal fn Nodes.digits(self, node: Node) -> u16 { used_digits(@words[Int(node)]) }

// Returns a bitmap of the digits at which two nodes have different slots.
internal fn Nodes.differing_digits(self, first: Node, second: Node) -> u16 {
  header = @words[Int(first)]
  if header == @words[Int(second)] {
    size = node_size(header)
    return differing_words(
      used_digits(header),
      @words[Int(first) + 1..Int(first) + size],
      @words[Int(second) + 1..Int(second) + size],
    )
  }

  var digits = @digits(first) | @digits(second), differing = u16(0)
  while pop_digit(edit digits) is some(digit) {
    if @slot(first, digit) != @slot(second, digit) { differing |= u16(1) << digit }
  }

  differing
}

// The usual case of that: both nodes have the same bitmaps, so their slots line up.
fn differing_words(digits: u16, first: [u64], second: [u64]) -> u16 {
  require first.size == second.size

  var rest = digits, differing = u16(0)
  for at, word in first {
    lowest = rest & (0 -% rest)
    differing |= lowest * u16(word != second[at])
    rest ^= lowest
  }

  differing
}

// If the node would hold one entry and nothing else once it had `slot` at `digit`, returns that
// entry.
internal fn Nodes.lone_entry_with(self, node: Node, digit: Digit, slot: Slot) -> Entry? {
  header = header_with(@words[Int(node)], digit, slot)
  if child_digits(header) != 0 or entry_digits(header).count_ones() != 1 { return none }

  lone_digit = entry_digits(header).trailing_zeros()
  lone = if lone_digit == digit { slot } else { @slot(node, lone_digit) }
  :entry(entry) = lone else panic("the header says that this slot has an entry")
  entry
}

// Returns a node like this one that has `slot` at `digit`. It's a copy unless this one is fresh.
internal fn Nodes.with_slot(edit self, node: Node, digit: Digit, slot: Slot) -> Node {
  is_fresh = @batch_start is some(first) and Int(node) >= first
  start = if is_fresh { Int(node) } else { @add_copy(node) }
  set_slot(edit @words[start..start + max_node_words], digit, slot)
  @finish_node(start)
}

// Returns a new node that has two entries.
internal fn Nodes.pair(
  edit self,
  digit: Digit,
  entry: Entry,
  other_digit: Digit,
  other: Entry,
) -> Node {
  start = @add_copy(empty_node)
  set_slot(edit @words[start..start + max_node_words], digit, :entry(entry))
  set_slot(edit @words[start..start + max_node_words], other_digit, :entry(other))
  @finish_node(start)
}

// Copies a node to the end, with room for every slot, and returns where the copy starts. Copying a
// fixed number of words is quicker than counting the slots, and the extra ones are never read.
fn Nodes.add_copy(edit self, node: Node) -> Size {
  start = @words.size
  @words.grow_by(max_node_words, 0)
  @words.copy_items(Int(node), start, max_node_words)
  start
}

// Outside a batch, a node is sealed as soon as it's written, and gives back its spare room.
fn Nodes.finish_node(edit self, start: Size) -> Node {
  if @batch_start is none { @words.truncate(start + node_size(@words[start])) }
  Node(u32(start))
}

internal fn Nodes.open_batch(edit self) {
  require @batch_start is none

  @batch_start = @words.size
}

// Ends the batch, and returns where `root` is now. The fresh nodes under it lose their spare room,
// and all other fresh nodes are dropped.
internal fn Nodes.seal_batch(edit self, root: Node) -> Node {
  first = @batch_start.take() else panic("a batch is open")
  var fresh = @words.split_off(first)
  pack(edit @words, edit fresh, first, root, max_levels)
}

// Appends a fresh node to `words`, after its fresh children. `fresh` used to begin at `first`, and
// the subtree is at most `levels` deep.
fn pack(edit words: List<u64>, edit fresh: [u64], first: Size, node: Node, levels: Levels) -> Node {
  claim words.size >= (old words).size and every at, word in old words { words[at] == word }
  decreases levels

  if Int(node) < first { return node }

  start = Int(node) - first
  header = fresh[start]
  var digits = child_digits(header)
  while pop_digit(edit digits) is some(digit) {
    at = start + slot_offset(header, digit)
    child = Node(u32(fresh[at]))
    if Int(child) >= first {
      fresh[at] = u64(u32(pack(edit words, edit fresh, first, child, levels - 1)))
    }
  }

  packed = Node(u32(words.size))
  words.extend(fresh[start..start + node_size(header)])
  packed
}

// Changes one slot of a node that has room for all of them.
fn set_slot(edit words: [u64], digit: Digit, slot: Slot) {
  require words.size == max_node_words

  header = words[0]
  at = slot_offset(header, digit)
  end = node_size(header)
  was_used = has_digit(used_digits(header), digit)
  words[0] = header_with(header, digit, slot)

  word = match slot {
    :entry(entry) => u64(entry)
    :child(child) => u64(u32(child))
    :empty => {
      if was_used { words.copy_items(at + 1, at, end - at - 1) }
      return
    }
  }

  if not was_used { words.copy_items(at, at + 1, end - at) }
  words[at] = word
}

fn header_with(header: u64, digit: Digit, slot: Slot) -> u64 {
  entry_bit = u64(1) << digit
  child_bit = entry_bit << 16
  cleared = header & ~(entry_bit | child_bit)
  match slot {
    :empty => cleared
    :entry(_) => cleared | entry_bit
    :child(_) => cleared | child_bit
  }
}

fn entry_digits(header: u64) -> u16 { u16.wrap(header) }

fn child_digits(header: u64) -> u16 { u16(header >> 16) }

fn used_digits(header: u64) -> u16 { entry_digits(header) | child_digits(header) }

// Removes the lowest digit from a bitmap, and returns it.
internal fn pop_digit(edit digits: u16) -> Digit? {
  if digits == 0 { return none }
  digit = digits.trailing_zeros()
  digits &= digits - 1
  digit
}

fn has_digit(digits: u16, digit: Digit) -> Bool { ((digits >> digit) & 1) == 1 }

// How far a digit's slot is from the header, or would be if it were in use.
fn slot_offset(header: u64, digit: Digit) -> Int {
  1 + (used_digits(header) & ((u16(1) << digit) - 1)).count_ones()
}

fn node_size(header: u64) -> Int { 1 + used_digits(header).count_ones() }
