// Finds the keys at which two roots differ, without entering any node that both of them have.

import masks
import ./nodes { Nodes }
import ./slots { Edit, Entry, Node, Slot, Unpacked, digit_bits, pop_digit }
import ./trie { digit_at }

// Pairs wait in a queue, so that their nodes can be fetched this far ahead of their turn.
const lookahead = 16

// Two different slots at the same place, of which at least one is a child. `shift` is how many bits
// of a path lead to them.
data Pair { before: Slot, after: Slot, shift: Int }

type Search { pairs: List<Pair> = [], found: List<Edit> = [] }

internal fn between(
  nodes: Nodes,
  before: Node,
  after: Node,
  path_of: fn(u32) -> u64,
) -> List<Edit> {
  var search = Search {}, first = Unpacked {}, second = Unpacked {}, at = 0, fetched = 1
  search.compare(:child(before), :child(after), 0)
  while at < search.pairs.size {
    while fetched < min(search.pairs.size, at + lookahead) {
      for_children(search.pairs[fetched], node => nodes.prefetch(node))
      fetched += 1
    }

    if search.pairs.get(at + lookahead / 2) is some(soon) {
      for_children(soon, node => nodes.prefetch_base(node))
    }

    pair = search.pairs[at]
    at += 1
    if (pair.before, pair.after) is (:child(one), :child(other))
        and nodes.digits_patched_between(one, other) is some(patched) {
      var digits = patched
      while pop_digit(edit digits) is some(digit) {
        search.compare(nodes.slot(one, digit), nodes.slot(other, digit), pair.shift + digit_bits)
      }

      continue
    }

    if (pair.before, pair.after) is (:child(one), :child(other))
        and nodes.matching_leaves(one, other) is some((firsts, seconds)) {
      for index, word in firsts { search.compare_entries(Entry(word), Entry(seconds[index])) }
      continue
    }

    unpack_slot(nodes, pair.before, pair.shift, edit first, path_of)
    unpack_slot(nodes, pair.after, pair.shift, edit second, path_of)
    var digits = differing_digits(first, second)
    while pop_digit(edit digits) is some(digit) {
      search.compare(first.slot(digit), second.slot(digit), pair.shift + digit_bits)
    }
  }

  search.found
}

inline fn for_children(pair: Pair, visit: fn(Node)) {
  if pair.before is :child(node) { visit(node) }
  if pair.after is :child(node) { visit(node) }
}

inline fn Search.compare(edit self, before: Slot, after: Slot, shift: Int) {
  match (before, after) {
    (:entry(first), :entry(second)) => @compare_entries(first, second)
    (:child(_), _) | (_, :child(_)) => if before != after {
      @pairs.push(Pair { before, after, shift })
    }
    (:entry(entry), :empty) => @found.push(entry.removal())
    (:empty, :entry(entry)) => @found.push(entry.insertion())
    (:empty, :empty) => {}
  }
}

inline fn Search.compare_entries(edit self, before: Entry, after: Entry) {
  if before.key_number() != after.key_number() {
    @found.push(before.removal())
    @found.push(after.insertion())
  } else if before != after {
    @found.push(after.replacing(before))
  }
}

// Treats any slot as a node, so that it can be compared with a child. An entry stands for a node
// that holds only that entry.
inline fn unpack_slot(
  nodes: Nodes,
  slot: Slot,
  shift: Int,
  edit into: Unpacked,
  path_of: fn(u32) -> u64,
) {
  if slot is :child(node) { return nodes.unpack(node, edit into) }

  (into.entries, into.children) = (0, 0)
  if slot is :entry(entry) { into.set(digit_at(path_of(entry.key_number()), shift), slot) }
}

inline fn differing_digits(first: Unpacked, second: Unpacked) -> u32 {
  other_kind = (first.entries ^ second.entries) | (first.children ^ second.children)
  other_word = masks.bitmask_x32(digit => first.words[digit] != second.words[digit])
  other_kind | (other_word & (first.entries | first.children))
}
