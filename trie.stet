// The trie itself, which knows keys and values only by their numbers.
//
// An entry's place is given by a 64-bit path, which is read four bits at a time from the low end.
// The low half is the key's hash, and the high half is the key's number. So keys with identical
// hashes still have different paths, and need no special kind of node.

import ./nodes { Digit, Entry, Node, Nodes, Slot, digit_bits, pop_digit }

const hash_bits = 32
const path_bits = 64

// An edit makes at most one node for each digit of a path.
const max_edit_words = nodes.max_levels * nodes.max_node_words

// How many bits of a path lie above a node.
type Shift = Int where 0 <= it <= path_bits

// `paths` has the path of each Entry.
internal type Trie { nodes: Nodes, paths: List<u64> }
  claim every method except [abandon_batch] { @keeps(old self, (old self).entry_count()) }

internal spec fn Trie.entry_count(self) -> Int { @paths.size }

// The sealed nodes of `earlier` are unchanged, and so are its first `entry_count` entries.
internal spec fn Trie.keeps(self, earlier: Trie, entry_count: Int) -> Bool {
  @nodes.keeps(earlier.nodes)
    and entry_count <= min(@paths.size, earlier.paths.size)
    and every at in 0..entry_count { @paths[at] == earlier.paths[at] }
}

internal fn Trie.new() -> Trie { Trie { nodes: Nodes.new(), paths: [] } }

internal fn Trie.word_count(self) -> Size { @nodes.word_count() }

internal fn Trie.byte_count(self) -> Int { 4 * @word_count() + 8 * @paths.size }

// Whether the numbers of all words and entries would still be below `capacity` after any one edit.
internal fn Trie.has_room(self, capacity: Size) -> Bool {
  @word_count() + max_edit_words <= capacity and @paths.size + 1 < capacity
}

internal fn Trie.key_number(self, entry: Entry) -> u32 { u32(@path(entry) >> hash_bits) }

fn Trie.path(self, entry: Entry) -> u64 { @paths[Int(entry)] }

fn path_of(hash: u32, key_number: u32) -> u64 { (u64(key_number) << hash_bits) | hash }

fn digit_at(path: u64, shift: Shift) -> Digit { Int((path >> shift) & 15) }

// Makes an entry that isn't under any root yet. Entries are numbered from 0.
internal fn Trie.new_entry(edit self, hash: u32, key_number: u32) -> Entry {
  @paths.push(path_of(hash, key_number))
  Entry(u32(@paths.size - 1))
}

// Returns the entry of the key that has this hash and number.
internal fn Trie.find(self, root: Node, hash: u32, key_number: u32) -> Entry? {
  path = path_of(hash, key_number)
  var node = root, shift: Shift = 0
  loop {
    match @nodes.slot(node, digit_at(path, shift)) {
      :empty => return none
      :entry(entry) => return if @path(entry) == path { entry } else { none }
      :child(child) => node = child
    }

    shift += digit_bits
  }
}

// A visit to every entry under a node. `digits` are the slots of `node` that are still to come, and
// `pending` has the children that it has passed and not yet entered.
internal type Walk { node: Node, digits: u16, pending: List<Node> }

internal fn Trie.walk(self, node: Node) -> Walk {
  Walk { node, digits: @nodes.digits(node), pending: [] }
}

internal fn Walk.next(edit self, trie: Trie) -> Entry? {
  loop {
    while pop_digit(edit @digits) is some(digit) {
      match trie.nodes.slot(@node, digit) {
        :entry(entry) => return entry
        :child(child) => @pending.push(child)
        :empty => panic("a walk only looks at slots that are in use")
      }
    }

    @node = try @pending.pop()
    @digits = trie.nodes.digits(@node)
  }
}

// Returns a root that also has `entry`, in place of any that has the same path.
internal fn Trie.insert(edit self, root: Node, entry: Entry) -> Node {
  @insert_below(root, 0, entry)
}

fn Trie.insert_below(edit self, node: Node, shift: Shift, entry: Entry) -> Node {
  decreases path_bits - shift

  digit = digit_at(@path(entry), shift)
  slot: Slot = match @nodes.slot(node, digit) {
    :child(child) => :child(@insert_below(child, shift + digit_bits, entry))
    :entry(other) if @path(other) != @path(entry) => {
      :child(@branch(shift + digit_bits, other, entry))
    }
    :entry(_) | :empty => :entry(entry)
  }

  @nodes.with_slot(node, digit, slot)
}

// Makes the subtree for two entries whose paths agree before `shift`, but aren't the same.
fn Trie.branch(edit self, shift: Shift, first: Entry, second: Entry) -> Node {
  decreases path_bits - shift

  first_digit = digit_at(@path(first), shift)
  second_digit = digit_at(@path(second), shift)
  if first_digit != second_digit { return @nodes.pair(first_digit, first, second_digit, second) }

  child = @branch(shift + digit_bits, first, second)
  @nodes.with_slot(nodes.empty_node, first_digit, :child(child))
}

// Returns a root without `entry`, which has to be under this one.
internal fn Trie.remove(edit self, root: Node, entry: Entry) -> Node {
  digit = digit_at(@path(entry), 0)
  @nodes.with_slot(root, digit, @slot_without(@nodes.slot(root, digit), digit_bits, entry))
}

// Returns what's left of a slot without `entry`. A child that's down to one entry is folded into
// that entry, so only a root ever holds fewer than two keys.
fn Trie.slot_without(edit self, slot: Slot, shift: Shift, entry: Entry) -> Slot {
  decreases path_bits - shift

  :child(node) = slot else {
    if slot != :entry(entry) { panic("the entry to remove is at the end of its path") }
    return :empty
  }

  digit = digit_at(@path(entry), shift)
  rest = @slot_without(@nodes.slot(node, digit), shift + digit_bits, entry)
  if @nodes.lone_entry_with(node, digit, rest) is some(lone) { return :entry(lone) }
  :child(@nodes.with_slot(node, digit, rest))
}

// Until the batch ends, an edit changes the batch's own nodes in place. So it uses up the root that
// it's given, unless that's from before the batch.
internal fn Trie.open_batch(edit self) { @nodes.open_batch() }

// Ends the batch, and returns the root to use in place of this one.
internal fn Trie.seal_batch(edit self, root: Node) -> Node { @nodes.seal_batch(root) }

// Ends the batch, and drops its nodes and all but the first `entry_count` entries.
internal fn Trie.abandon_batch(edit self, entry_count: Size) {
  _ = @nodes.seal_batch(nodes.empty_node)
  @paths.truncate(entry_count)
}

// How two roots differ at one path.
internal type Difference = only_before(Entry) | only_after(Entry) | replaced(Entry, Entry)

// Lists each path at which two roots have different entries. It never enters a node that both have.
internal fn Trie.diff(self, before: Node, after: Node) -> List<Difference> {
  var found = List<Difference>()
  @diff_slots(:child(before), :child(after), 0, edit found)
  found
}

fn Trie.diff_slots(self, before: Slot, after: Slot, shift: Shift, edit found: List<Difference>) {
  decreases path_bits - shift

  if before == after { return }

  var digits: u16 = match (before, after) {
    (:child(first), :child(second)) => @nodes.differing_digits(first, second)
    (:child(_), _) | (_, :child(_)) => @digits_below(before, shift) | @digits_below(after, shift)
    (:entry(first), :entry(second)) if @path(first) == @path(second) => {
      return found.push(:replaced(first, second))
    }
    else => {
      if before is :entry(entry) { found.push(:only_before(entry)) }
      if after is :entry(entry) { found.push(:only_after(entry)) }
      return
    }
  }

  while pop_digit(edit digits) is some(digit) {
    first = @slot_below(before, shift, digit)
    second = @slot_below(after, shift, digit)
    @diff_slots(first, second, shift + digit_bits, edit found)
  }
}

// These two treat any slot as a node, so that it can be compared with a child. An entry stands for
// a node that holds only that entry.
fn Trie.digits_below(self, slot: Slot, shift: Shift) -> u16 {
  match slot {
    :empty => 0
    :entry(entry) => u16(1) << digit_at(@path(entry), shift)
    :child(node) => @nodes.digits(node)
  }
}

fn Trie.slot_below(self, slot: Slot, shift: Shift, digit: Digit) -> Slot {
  match slot {
    :empty => :empty
    :entry(entry) => if digit_at(@path(entry), shift) == digit { slot } else { :empty }
    :child(node) => @nodes.slot(node, digit)
  }
}
