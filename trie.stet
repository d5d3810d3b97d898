// The trie itself, which knows keys and values only by their numbers.
//
// An entry's place is given by a 64-bit path, which is read five bits at a time from the low end.
// The low half is the key's hash, and the high half is the key's number. So keys with identical
// hashes still have different paths, and need no special kind of node.
//
// Edits are made in place, in drafts, which are unpacked copies of the nodes that they pass
// through. Sealing then stores a new node for each draft that changed. The drafts are kept
// afterward, so an edit to the newest version finds its path already unpacked.

import ./nodes { Nodes }
import ./patches { Patches }
import ./slots { Digit, Entry, Node, Slot, Unpacked, bit_of, digit_bits, empty_node, pop_digit }

const hash_bits = 32
const max_levels = 13

// About 2 MB of them. If a seal leaves more, they're all dropped.
const max_kept_drafts = 8192

// How many bits of a path lie above a node.
type Shift = Int where 0 <= it < max_levels * digit_bits

// The high half of a child's word is the number of the child's own draft, or 0 if it has none.
// `patches` has the slots that differ from `origin`'s, or lead to one that does. `sealed_at` is the
// trie's `seal_count` when this draft made `origin`, and is long ago if it didn't.
type Draft {
  origin: Node = empty_node,
  patches: Patches = Patches {},
  sealed_at: Int = long_ago,
  node: Unpacked = Unpacked {},
}

const long_ago = -1_000_000
const root_draft: u32 = 0

// The trie doesn't store paths, so its calls take `path_of`, which gives a key number's path.
internal type Trie {
  internal readonly nodes: Nodes,
  drafts: List<Draft> = [],
  spare_drafts: List<u32> = [],  // The numbers of those that were folded away.
  seal_count: Size = 0,
}
  claim every method { @nodes.keeps((old self).nodes) }

internal fn Trie.new() -> Trie { Trie { nodes: Nodes.new() } }

internal fn Trie.word_count(self) -> Size { @nodes.word_count() }

internal fn Trie.byte_count(self) -> Int { 8 * @word_count() }

// Whether the numbers of all words would still be below `capacity` after one more edit and a seal.
internal fn Trie.has_room(self, capacity: Size, is_in_batch: Bool) -> Bool {
  unsealed = max_levels + if is_in_batch { @drafts.size } else { 0 }
  @word_count() + unsealed * nodes.max_node_words <= capacity
}

internal fn path(hashes: [u32], key_number: u32) -> u64 {
  (u64(key_number) << hash_bits) | hashes[key_number]
}

internal fn digit_at(path: u64, shift: Shift) -> Digit { Int((path >> shift) & 31) }

internal fn Trie.find(self, root: Node, key_number: u32, path_of: fn(u32) -> u64) -> Entry? {
  @find_below(root, path_of(key_number), key_number)
}

// `rest` is the part of the key's path that's below `start`.
fn Trie.find_below(self, start: Node, rest: u64, key_number: u32) -> Entry? {
  var node = start, path = rest
  loop {
    match @nodes.slot(node, digit_at(path, 0)) {
      :empty => return none
      :entry(entry) => return if entry.key_number() == key_number { entry } else { none }
      :child(child) => node = child
    }

    path >>= digit_bits
  }
}

// Begins the edits to a root. They end with `seal` or `abandon`.
internal inline fn Trie.open(edit self, root: Node) {
  if @drafts.is_empty() or @drafts[root_draft].origin != root {
    @abandon()
    _ = @add_draft(root)
  }
}

internal fn Trie.abandon(edit self) {
  @drafts.clear()
  @spare_drafts.clear()
}

// Like `find`, but sees the edits that haven't been sealed.
internal fn Trie.find_in_drafts(self, key_number: u32, path_of: fn(u32) -> u64) -> Entry? {
  var at = root_draft, path = path_of(key_number)
  loop {
    digit = digit_at(path, 0)
    path >>= digit_bits
    match @drafts[at].node.slot(digit) {
      :empty => return none
      :entry(entry) => return if entry.key_number() == key_number { entry } else { none }
      :child(child) =>
        at = @drafts[at].child_draft(digit) else return @find_below(child, path, key_number)
    }
  }
}

// Puts `entry` in the drafts, and returns the one that its key had.
internal inline fn Trie.insert(edit self, entry: Entry, path_of: fn(u32) -> u64) -> Entry? {
  path = path_of(entry.key_number())
  var at = root_draft, shift: Shift = 0
  loop {
    digit = digit_at(path, shift)
    match @drafts[at].node.slot(digit) {
      :child(_) => @drafts[at].patches.changed |= bit_of(digit)
      :empty => {
        @drafts[at].set(digit, :entry(entry))
        return none
      }
      :entry(other) if other.key_number() == entry.key_number() => {
        @drafts[at].rewrite(digit, entry)
        return other
      }
      :entry(other) => {
        @drafts[at].set(digit, :child(empty_node))
        child = @enter(at, digit)
        @drafts[child].set(digit_at(path_of(other.key_number()), shift + digit_bits), :entry(other))
      }
    }

    at = @enter(at, digit)
    shift += digit_bits
  }
}

// Takes a key out of the drafts, and returns the entry that it had.
internal fn Trie.remove(edit self, key_number: u32, path_of: fn(u32) -> u64) -> Entry? {
  @remove_below(root_draft, 0, path_of(key_number), key_number)
}

// A child that's down to one entry is folded into that entry, so only a root ever holds fewer than
// two keys.
fn Trie.remove_below(edit self, at: u32, shift: Shift, path: u64, key_number: u32) -> Entry? {
  decreases max_levels * digit_bits - shift

  digit = digit_at(path, shift)
  match @drafts[at].node.slot(digit) {
    :entry(entry) if entry.key_number() == key_number => {
      @drafts[at].set(digit, :empty)
      entry
    }
    :entry(_) | :empty => none
    :child(_) => {
      child = @enter(at, digit)
      removed = try @remove_below(child, shift + digit_bits, path, key_number)
      @drafts[at].patches.changed |= bit_of(digit)
      if @drafts[child].node.lone_entry() is some(lone) {
        @drafts[at].set(digit, :entry(lone))
        @spare_drafts.push(child)
      }

      removed
    }
  }
}

// Stores the nodes that have changed, and returns the new root.
internal inline fn Trie.seal(edit self) -> Node {
  @seal_count += 1
  root = @seal_draft(root_draft, 0)
  if @drafts.size > max_kept_drafts { (@drafts, @spare_drafts) = ([], []) }
  root
}

fn Trie.seal_draft(edit self, at: u32, shift: Shift) -> Node {
  decreases max_levels * digit_bits - shift

  if @drafts[at].patches.changed == 0 { return @drafts[at].origin }

  var digits = @drafts[at].patches.changed & @drafts[at].node.children
  while pop_digit(edit digits) is some(digit) {
    child = @drafts[at].child_draft(digit) else panic("a child is changed through its draft")
    sealed = @seal_draft(child, shift + digit_bits)
    @drafts[at].relink(digit, sealed, child)
  }

  edit draft = @drafts[at]
  draft.origin =
    @nodes.add_copy(draft.origin, draft.patches, draft.node, @seal_count - draft.sealed_at)
  draft.patches = Patches {}
  draft.sealed_at = @seal_count
  draft.origin
}

// Returns the draft of a draft's child, and makes it if there's none.
inline fn Trie.enter(edit self, at: u32, digit: Digit) -> u32 {
  @drafts[at].child_draft(digit) else {
    origin = Node(u32.wrap(@drafts[at].node.words[digit]))
    child = @add_draft(origin)
    @drafts[at].link(digit, origin, child)
    child
  }
}

fn Trie.add_draft(edit self, origin: Node) -> u32 {
  at = @spare_drafts.pop() else {
    @drafts.push(Draft {})
    u32(@drafts.size - 1)
  }

  edit draft = @drafts[at]
  draft.origin = origin
  draft.patches = Patches {}
  draft.sealed_at = long_ago
  @nodes.unpack(origin, edit draft.node)
  at
}

inline fn Draft.set(edit self, digit: Digit, slot: Slot) {
  @node.set(digit, slot)
  @patches.changed |= bit_of(digit)
  @patches.replaced |= bit_of(digit)
}

// Puts an entry in place of one for the same key.
inline fn Draft.rewrite(edit self, digit: Digit, entry: Entry) {
  is_next = entry.write() == u64(Entry(@node.words[digit]).write()) + 1
  @patches.replaced |= (@patches.changed & bit_of(digit)) | (u32(not is_next) << digit)
  @patches.changed |= bit_of(digit)
  @node.words[digit] = u64(entry)
}

// Puts a child's new copy in place of its last one.
inline fn Draft.relink(edit self, digit: Digit, child: Node, child_draft: u32) {
  is_next = u32(child) == u64(u32.wrap(@node.words[digit])) + 1
  @patches.replaced |= u32(not is_next) << digit
  @link(digit, child, child_draft)
}

fn Draft.child_draft(self, digit: Digit) -> u32? {
  at = u32(@node.words[digit] >> 32)
  if at == 0 { none } else { at }
}

fn Draft.link(edit self, digit: Digit, child: Node, child_draft: u32) {
  @node.words[digit] = (u64(child_draft) << 32) | u32(child)
}
