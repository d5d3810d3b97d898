// Stores a trie's sealed nodes, each either whole or as a few patches to its last copy.
//
// Whole nodes lie one after another in a list of 64-bit words. Each is a header, then a word for
// each entry, and then half a word for each child, both in the order of their digits. The header
// holds two bitmaps with a bit for each of the 32 digits: the low one marks the slots that hold an
// entry, and the high one those that hold a child.
//
// The Node of a whole one is the position of its header. A patched one's has the top bit set, then
// the number of its log, and then six bits for how many of the log's patches it has.

import ./patches { PatchCount, PatchLog, Patches, log_words, max_patches }
import ./slots {
  Digit, Entry, Node, Slot, Unpacked, bit_of, has_digit, pop_digit, rank, slot_count,
}

part proofs/nodes

internal const max_node_words = 1 + slot_count

const patched_bit: u32 = 1 << 31
const count_bits = 6

// Patches are smaller and quicker to write, and whole nodes are quicker to read. So a small node is
// only given a log if it's copied again within this many versions, and gives it up when it's idle.
const busy_age = 64
const idle_age = 2048

// A copy that needs more than a third of a log is stored whole.
const max_first_patch_bytes = 40

// Up to this many, it's quicker to read each patch's slot than to unpack the node.
const few_patches = 6

type LogCount = Int where 0 <= it <= 1 << 25

// Past `max_logs`, which only tests lower, every node is stored whole.
internal type Nodes { words: List<u64>, logs: List<PatchLog> = [], max_logs: LogCount }
  claim every method { @keeps(old self) }

// Every word and patch that `earlier` had is still the same.
internal spec fn Nodes.keeps(self, earlier: Nodes) -> Bool {
  earlier.words.size <= @words.size
    and earlier.logs.size <= @logs.size
    and (every at, word in earlier.words { @words[at] == word })
    and every at, log in earlier.logs {
      @logs[at].keeps(log) and (not log.is_valid() or @logs[at].is_valid())
    }
}

// Whether all of this node is stored here. That says nothing about its children.
internal spec fn Nodes.has(self, node: Node) -> Bool {
  opaque

  if not is_patched(node) { return is_whole_at(@words, node) }
  log = @logs.get(log_number(node)) else return false
  log.is_valid()
    and patch_count(node) <= log.size
    and is_whole_at(@words, log.base)
    and every digit in 0..slot_count {
      log.slot_after(patch_count(node), digit, whole_slot_at(@words, log.base, digit)) is not none
    }
}

// What a node holds at one digit, however it's stored.
internal spec fn Nodes.slot_of(self, node: Node, digit: Digit) -> Slot {
  opaque

  if not is_patched(node) { return whole_slot_at(@words, node, digit) }
  log = @logs.get(log_number(node)) else return :empty
  log.slot_after(patch_count(node), digit, whole_slot_at(@words, log.base, digit)) else :empty
}

// `node` is stored here, and has the same slots as `unpacked`.
internal spec fn Nodes.stores(self, node: Node, unpacked: Unpacked) -> Bool {
  @has(node) and every digit in 0..slot_count { @slot_of(node, digit) == unpacked.slot(digit) }
}

// `node` is what `patches` make of `origin`.
internal spec fn Nodes.is_copy(self, origin: Node, patches: Patches, node: Unpacked) -> Bool {
  @has(origin) and node.is_valid() and every digit in 0..slot_count {
    patches.describe(digit, @slot_of(origin, digit), node.slot(digit))
  }
}

internal fn Nodes.new(max_logs: LogCount = 1 << 25) -> Nodes {
  claim result.has(slots.empty_node)
  claim every digit in 0..slot_count { result.slot_of(slots.empty_node, digit) == :empty }

  Nodes { words: [0], max_logs }
}

internal fn Nodes.word_count(self) -> Int { @words.size + log_words * @logs.size }

fn is_patched(node: Node) -> Bool { u32(node) >= patched_bit }

fn log_number(node: Node) -> Int { (u32(node) & ~patched_bit) >> count_bits }

fn patch_count(node: Node) -> PatchCount { u32(node) & max_patches }

fn Nodes.newest_in_log(self, number: Int) -> Node {
  claim if 0 <= number < min(@logs.size, 1 << 25) and @logs[number].size <= max_patches {
    is_patched(result)
      and log_number(result) == number
      and patch_count(result) == @logs[number].size
  }

  Node(patched_bit | (u32(number) << count_bits) | @logs[number].size)
}

internal inline fn Nodes.slot(self, node: Node, digit: Digit) -> Slot {
  claim if @has(node) { result == @slot_of(node, digit) }

  if not is_patched(node) { return @whole_slot(node, digit) }

  log = @logs[log_number(node)]
  log.slot(patch_count(node), digit, () => @whole_slot(log.base, digit))
}

internal fn Nodes.unpack(self, node: Node, edit into: Unpacked) {
  claim if @has(node) { @stores(node, into) and into.is_valid() }
  claim if @has(node) {
    every digit in 0..slot_count { into.has_bare_child(digit) }
  }

  if not is_patched(node) { return @unpack_whole(node, edit into) }

  log = @logs[log_number(node)]
  @unpack_whole(log.base, edit into)
  log.replay(patch_count(node), edit into)
}

// Stores `node`, which is `origin` with `patches`. `age` is how many versions ago `origin` was
// made.
internal inline fn Nodes.add_copy(
  edit self,
  origin: Node,
  patches: Patches,
  node: Unpacked,
  age: Int,
) -> Node {
  claim if (old self).is_copy(origin, patches, node) { @stores(result, node) }

  is_large = 2 * node.entries.count_ones() + node.children.count_ones() >= 2 * (log_words - 1)
  if is_patched(origin) {
    number = log_number(origin)
    if (age < idle_age or is_large)
        and @logs[number].size == patch_count(origin)
        and @logs[number].add(patches, node) {
      return @newest_in_log(number)
    }
  } else if (age < busy_age or is_large)
      and patches.byte_count(node) <= max_first_patch_bytes
      and @logs.size < @max_logs {
    return @add_log(origin, patches, node)
  }

  @add_whole(node)
}

// Tries the usual case of that, in which one slot moves on to its next entry or child. If this
// returns true, the copy is the very next Node after `origin`.
internal inline fn Nodes.add_next(edit self, origin: Node, digit: Digit, age: Int) -> Bool {
  claim result or self == old self
  claim if (old self).has(origin) and result and u32(origin) < u32.max_value() {
    every node: Unpacked {
      if (old self).is_copy(origin, Patches { changed: bit_of(digit) }, node) {
        @stores(Node(u32(origin) + 1), node)
      }
    }
  }

  if not is_patched(origin) or age >= idle_age { return false }

  prove if patch_count(origin) < max_patches {
    next = Node(u32(origin) + 1)
    is_patched(next)
      and log_number(next) == log_number(origin)
      and patch_count(next) == patch_count(origin) + 1
  }

  edit log = @logs[log_number(origin)]
  log.size == patch_count(origin) and log.add_next(digit)
}

fn Nodes.add_log(edit self, base: Node, patches: Patches, node: Unpacked) -> Node {
  claim if (old self).is_copy(base, patches, node)
      and not is_patched(base)
      and old @logs.size < @max_logs {
    @stores(result, node)
  }

  number = @logs.size
  @logs.push(PatchLog.new(base))
  if not @logs[number].add(patches, node) { panic("a log has room for its first patches") }
  @newest_in_log(number)
}

inline fn Nodes.whole_slot(self, node: Node, digit: Digit) -> Slot {
  claim if is_whole_at(@words, node) { result == whole_slot_at(@words, node, digit) }

  (entries, children) = @bitmaps(node)
  first = Int(node) + 1
  if has_digit(children, digit) {
    return :child(@child_at(first + entries.count_ones(), rank(children, digit)))
  }

  if has_digit(entries, digit) {
    :entry(Entry(@words[first + rank(entries, digit)]))
  } else {
    :empty
  }
}

fn Nodes.unpack_whole(self, node: Node, edit into: Unpacked) {
  claim if is_whole_at(@words, node) {
    into.is_valid() and every digit in 0..slot_count {
      into.slot(digit) == whole_slot_at(@words, node, digit) and into.has_bare_child(digit)
    }
  }

  var (entries, children) = @bitmaps(node), at = Int(node) + 1, index = 0
  into.entries = entries
  into.children = children
  while pop_digit(edit entries) is some(digit) {
    invariant is_rest_of(into.entries, entries, at - Int(node) - 1)
    invariant every done in 0..slot_count {
      if is_done(into.entries, entries, done) {
        @words.get(Int(node) + 1 + rank(into.entries, done)) == into.words[done]
      }
    }

    into.words[digit] = @words[at]
    at += 1
  }

  while pop_digit(edit children) is some(digit) {
    invariant is_rest_of(into.children, children, index)
    invariant if is_whole_at(@words, node) {
      every done in 0..slot_count {
        if not has_digit(children, done) {
          into.slot(done) == whole_slot_at(@words, node, done) and into.has_bare_child(done)
        }
      }
    }

    into.words[digit] = u32(@child_at(at, index))
    index += 1
  }
}

fn Nodes.bitmaps(self, node: Node) -> (u32, u32) {
  header = @words[Int(node)]
  (low_half(header), high_half(header))
}

// `start` is where a node's children begin.
fn Nodes.child_at(self, start: Int, index: Int) -> Node {
  claim if index >= 0 { result == half_word(@words, start, index) }

  Node(u32.wrap(@words[start + (index >> 1)] >> (32 * (index & 1))))
}

internal fn Nodes.add_whole(edit self, node: Unpacked) -> Node {
  claim if node.is_valid() { @stores(result, node) }

  start = @words.size
  if start >= patched_bit { panic("an edit checks for room before it begins") }
  @words.push(pair_of(node.entries, node.children))

  var entries = node.entries, children = node.children
  spec with_header = @words
  while pop_digit(edit entries) is some(digit) {
    invariant with_header.is_prefix_of(@words)
    invariant is_rest_of(node.entries, entries, @words.size - start - 1)
    invariant every done in 0..slot_count {
      if is_done(node.entries, entries, done) {
        @words.get(start + 1 + rank(node.entries, done)) == node.words[done]
      }
    }

    @words.push(node.words[digit])
  }

  spec with_entries = @words
  while pop_digit(edit children) is some(digit) {
    spec pairs = @words.size - with_entries.size
    spec count = node.children.count_ones() - children.count_ones()

    invariant with_entries.is_prefix_of(@words)
    invariant is_rest_of(node.children, children, count)
    invariant count == 2 * pairs or (children == 0 and count == 2 * pairs - 1)
    invariant every done in 0..slot_count {
      if is_done(node.children, children, done) {
        half_word(@words, with_entries.size, rank(node.children, done))
          == Node(u32.wrap(node.words[done]))
      }
    }

    second = if pop_digit(edit children) is some(next) { node.words[next] } else { 0 }
    @words.push(pair_of(u32.wrap(node.words[digit]), u32.wrap(second)))
  }

  prove (entry_digits(@words, Node(u32(start))), child_digits(@words, Node(u32(start))))
    == (node.entries, node.children)

  Node(u32(start))
}

// Appends a node's entries and children to two lists.
internal inline fn Nodes.list_slots(
  self,
  node: Node,
  edit entries: List<Entry>,
  edit children: List<Node>,
) {
  if is_patched(node) {
    var unpacked = Unpacked {}
    @unpack(node, edit unpacked)
    while pop_digit(edit unpacked.entries) is some(digit) {
      entries.push(Entry(unpacked.words[digit]))
    }

    while pop_digit(edit unpacked.children) is some(digit) {
      children.push(Node(u32(unpacked.words[digit])))
    }

    return
  }

  (entry_digits, child_digits) = @bitmaps(node)
  end = Int(node) + 1 + entry_digits.count_ones()
  for word in @words[Int(node) + 1..end] { entries.push(Entry(word)) }
  for index in 0..child_digits.count_ones() { children.push(@child_at(end, index)) }
}

// If one node is only a few patches from the other, returns a bitmap of those patches' digits.
internal inline fn Nodes.digits_patched_between(self, first: Node, second: Node) -> u32? {
  claim if result is some(patched) {
    every digit in 0..slot_count {
      has_digit(patched, digit) or @slot_of(first, digit) == @slot_of(second, digit)
    }
  }

  if not is_patched(first) or (u32(first) >> count_bits) != (u32(second) >> count_bits) {
    return none
  }

  start = min(patch_count(first), patch_count(second))
  end = max(patch_count(first), patch_count(second))
  if end - start > few_patches { none } else { @logs[log_number(first)].digits_in(start, end) }
}

internal spec fn Nodes.leaf_digits(self, node: Node) -> u32 { entry_digits(@words, node) }

// The node has just these entries, at these digits.
internal spec fn Nodes.is_leaf(self, node: Node, digits: u32, entries: [u64]) -> Bool {
  entries.size == digits.count_ones() and every digit in 0..slot_count {
    @slot_of(node, digit)
      == if has_digit(digits, digit) {
        Slot.entry(Entry(entries[rank(digits, digit)]))
      } else {
        Slot.empty
      }
  }
}

// If both nodes are whole, and hold only entries, at the same digits, returns those entries' words.
internal inline fn Nodes.matching_leaves(self, first: Node, second: Node) -> ([u64], [u64])? {
  claim if result is some((firsts, seconds)) and @has(first) and @has(second) {
    @is_leaf(first, @leaf_digits(first), firsts) and @is_leaf(second, @leaf_digits(first), seconds)
  }

  if is_patched(first) or is_patched(second) { return none }

  (entries, children) = @bitmaps(first)
  if children != 0 or @bitmaps(second) != (entries, 0) { return none }

  count = entries.count_ones()
  (@words[Int(first) + 1..][..count], @words[Int(second) + 1..][..count])
}

// Starts to load a node into the cache. A patched one's base can be fetched once that has arrived.
internal inline fn Nodes.prefetch(self, node: Node) {
  if is_patched(node) { return @logs.prefetch(log_number(node)) }

  @words.prefetch(Int(node))
  @words.prefetch(Int(node) + 6)
}

internal inline fn Nodes.prefetch_base(self, node: Node) {
  if not is_patched(node) { return }

  base = Int(@logs[log_number(node)].base)
  for offset in 0..=16 by 8 { @words.prefetch(base + offset) }
}

inline fn pair_of(low: u32, high: u32) -> u64 {
  claim low_half(result) == low and high_half(result) == high

  (u64(high) << 32) | low
}

fn low_half(word: u64) -> u32 { u32.wrap(word) }

fn high_half(word: u64) -> u32 { u32(word >> 32) }
