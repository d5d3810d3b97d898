// The trie itself, which knows keys and values only by their numbers.
//
// An entry's place is given by a 64-bit path, which is read four bits at a time from the low end.
// The low half is the key's hash, and the high half is the key's number. So keys with identical
// hashes still have different paths, and need no special kind of node.

import ./nodes { Digit, Entry, Node, Nodes, Slot, digit_bits, pop_digit }

const hash_bits = 32
const path_bits = 64

// An edit makes at most one node for each digit of a path.
const max_edit_words = nodes.max_levels * nodes.max_node_words

// How many bits of a path lie above a node.
type Shift = Int where 0 <= it <= path_bits

// The trie doesn't store paths, so its calls take `path_of`, which gives a key number's path.
internal type Trie { nodes: Nodes }
  claim every method { @keeps(old self) }

// The sealed nodes of `earlier` are unchanged.
internal spec fn Trie.keeps(self, earlier: Trie) -> Bool { @nodes.keeps(earlier.nodes) }

internal fn Trie.new() -> Trie { Trie { nodes: Nodes.new() } }

internal fn Trie.word_count(self) -> Size { @nodes.word_count() }

internal fn Trie.byte_count(self) -> Int { 8 * @word_count() }

// Whether the numbers of all words would still be below `capacity` after any one edit.
internal fn Trie.has_room(self, capacity: Size) -> Bool {
  @word_count() + max_edit_words <= capacity
}

internal fn path(hashes: [u32], key_number: u32) -> u64 {
  (u64(key_number) << hash_bits) | hashes[key_number]
}

fn digit_at(path: u64, shift: Shift) -> Digit { Int((path >> shift) & 15) }

internal fn Trie.find(self, root: Node, key_number: u32, path_of: fn(u32) -> u64) -> Entry? {
  var node = root, shift: Shift = 0
  loop {
    match @nodes.slot(node, digit_at(path_of(key_number), shift)) {
      :empty => return none
      :entry(entry) => return if entry.key_number() == key_number { entry } else { none }
      :child(child) => node = child
    }

    shift += digit_bits
  }
}

// A visit to every entry under a node. `digits` are the slots of `node` that are still to come, and
// `pending` has the children that it has passed and not yet entered.
internal type Walk { node: Node, digits: u16, pending: List<Node> }

internal fn Trie.walk(self, node: Node) -> Walk {
  Walk { node, digits: @nodes.digits(node), pending: [] }
}

internal fn Walk.next(edit self, trie: Trie) -> Entry? {
  loop {
    while pop_digit(edit @digits) is some(digit) {
      match trie.nodes.slot(@node, digit) {
        :entry(entry) => return entry
        :child(child) => @pending.push(child)
        :empty => panic("a walk only looks at slots that are in use")
      }
    }

    @node = try @pending.pop()
    @digits = trie.nodes.digits(@node)
  }
}

// Returns a root that also has `entry`, in place of any that has the same path.
internal fn Trie.insert(edit self, root: Node, entry: Entry, path_of: fn(u32) -> u64) -> Node {
  @insert_below(root, 0, entry, path_of)
}

fn Trie.insert_below(
  edit self,
  node: Node,
  shift: Shift,
  entry: Entry,
  path_of: fn(u32) -> u64,
) -> Node {
  decreases path_bits - shift

  digit = digit_at(path_of(entry.key_number()), shift)
  slot: Slot = match @nodes.slot(node, digit) {
    :child(child) => :child(@insert_below(child, shift + digit_bits, entry, path_of))
    :entry(other) if other.key_number() != entry.key_number() => {
      :child(@branch(shift + digit_bits, other, entry, path_of))
    }
    :entry(_) | :empty => :entry(entry)
  }

  @nodes.with_slot(node, digit, slot)
}

// Makes the subtree for two entries whose paths agree before `shift`, but aren't the same.
fn Trie.branch(
  edit self,
  shift: Shift,
  first: Entry,
  second: Entry,
  path_of: fn(u32) -> u64,
) -> Node {
  decreases path_bits - shift

  first_digit = digit_at(path_of(first.key_number()), shift)
  second_digit = digit_at(path_of(second.key_number()), shift)
  if first_digit != second_digit { return @nodes.pair(first_digit, first, second_digit, second) }

  child = @branch(shift + digit_bits, first, second, path_of)
  @nodes.with_slot(nodes.empty_node, first_digit, :child(child))
}

// Returns a root without `entry`, which has to be under this one.
internal fn Trie.remove(edit self, root: Node, entry: Entry, path_of: fn(u32) -> u64) -> Node {
  digit = digit_at(path_of(entry.key_number()), 0)
  @nodes.with_slot(root, digit, @slot_without(@nodes.slot(root, digit), digit_bits, entry, path_of))
}

// Returns what's left of a slot without `entry`. A child that's down to one entry is folded into
// that entry, so only a root ever holds fewer than two keys.
fn Trie.slot_without(
  edit self,
  slot: Slot,
  shift: Shift,
  entry: Entry,
  path_of: fn(u32) -> u64,
) -> Slot {
  decreases path_bits - shift

  :child(node) = slot else {
    if slot != :entry(entry) { panic("the entry to remove is at the end of its path") }
    return :empty
  }

  digit = digit_at(path_of(entry.key_number()), shift)
  rest = @slot_without(@nodes.slot(node, digit), shift + digit_bits, entry, path_of)
  if @nodes.lone_entry_with(node, digit, rest) is some(lone) { return :entry(lone) }
  :child(@nodes.with_slot(node, digit, rest))
}

// Until the batch ends, an edit changes the batch's own nodes in place. So it uses up the root that
// it's given, unless that's from before the batch.
internal fn Trie.open_batch(edit self) { @nodes.open_batch() }

// Ends the batch, and returns the root to use in place of this one.
internal fn Trie.seal_batch(edit self, root: Node) -> Node { @nodes.seal_batch(root) }

// Ends the batch, and drops its nodes.
internal fn Trie.abandon_batch(edit self) { _ = @nodes.seal_batch(nodes.empty_node) }

// How two roots differ at one path.
internal type Difference = only_before(Entry) | only_after(Entry) | replaced(Entry, Entry)

// Lists each path at which two roots have different entries. It never enters a node that both have.
internal fn Trie.diff(
  self,
  before: Node,
  after: Node,
  path_of: fn(u32) -> u64,
) -> List<Difference> {
  var found = List<Difference>()
  @diff_slots(:child(before), :child(after), 0, edit found, path_of)
  found
}

fn Trie.diff_slots(
  self,
  before: Slot,
  after: Slot,
  shift: Shift,
  edit found: List<Difference>,
  path_of: fn(u32) -> u64,
) {
  decreases path_bits - shift

  if before == after { return }

  var digits: u16 = match (before, after) {
    (:child(first), :child(second)) => @nodes.differing_digits(first, second)
    (:child(_), _) | (_, :child(_)) =>
      @digits_below(before, shift, path_of) | @digits_below(after, shift, path_of)
    (:entry(first), :entry(second)) if first.key_number() == second.key_number() => {
      return found.push(:replaced(first, second))
    }
    else => {
      if before is :entry(entry) { found.push(:only_before(entry)) }
      if after is :entry(entry) { found.push(:only_after(entry)) }
      return
    }
  }

  while pop_digit(edit digits) is some(digit) {
    first = @slot_below(before, shift, digit, path_of)
    second = @slot_below(after, shift, digit, path_of)
    @diff_slots(first, second, shift + digit_bits, edit found, path_of)
  }
}

// These two treat any slot as a node, so that it can be compared with a child. An entry stands for
// a node that holds only that entry.
fn Trie.digits_below(self, slot: Slot, shift: Shift, path_of: fn(u32) -> u64) -> u16 {
  match slot {
    :empty => 0
    :entry(entry) => u16(1) << digit_at(path_of(entry.key_number()), shift)
    :child(node) => @nodes.digits(node)
  }
}

fn Trie.slot_below(self, slot: Slot, shift: Shift, digit: Digit, path_of: fn(u32) -> u64) -> Slot {
  match slot {
    :empty => :empty
    :entry(entry) => if digit_at(path_of(entry.key_number()), shift) == digit {
      slot
    } else {
      :empty
    }
    :child(node) => @nodes.slot(node, digit)
  }
}
