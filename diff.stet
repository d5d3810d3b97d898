// Finds the keys at which two roots differ, without entering any node that both of them have.

import masks
import ./slots {
  Digit, Edit, Entry, Node, Slot, Unpacked, digit_bits, has_digit, pop_digit, rank, slot_count,
  write_of,
}
import ./subtrees { digit_on, found_under, is_placed, leads }
import ./trie { Trie, digit_at, max_levels }

part proofs/diff

// Pairs wait in a queue, so that their nodes can be fetched this far ahead of their turn.
const lookahead = 16

// Two different slots at the same place, of which at least one is a child. `shift` is how many bits
// of a path lead to them.
data Pair { before: Slot, after: Slot, shift: Int }

type Search { pairs: List<Pair> = [], found: List<Edit> = [], trie: ProofOnly<Trie> }

internal fn between(trie: Trie, before: Node, after: Node, path_of: fn(u32) -> u64) -> List<Edit> {
  spec is_fair = trie.has_root(before) and trie.has_root(after) and every number: u32 {
    if number < trie.hashes.size { path_of(number) == trie.path_of(number) }
  }

  spec roots = Pair { before: :child(before), after: :child(after), shift: 0 }

  // Each key whose entries differ is listed once, and nothing else is.
  claim if is_fair {
    every change: Edit {
      result.count_of(change) == Int(
        differ_by(
          trie.entry_in(before, change.key_number),
          trie.entry_in(after, change.key_number),
          change,
        )
      )
    }
  }

  proof if is_fair {
    placed_is_formed(trie, :child(before), [])
    placed_is_formed(trie, :child(after), [])
  }

  nodes = trie.nodes
  var search = Search { trie: proof_only(trie) }
  var first = Unpacked {}
  var second = Unpacked {}
  var at = 0
  var fetched = 1
  search.compare(:child(before), :child(after), 0)
  while at < search.pairs.size {
    invariant if is_fair { search.is_under_way(roots, at) }

    while fetched < min(search.pairs.size, at + lookahead) {
      for_children(search.pairs[fetched], node => nodes.prefetch(node))
      fetched += 1
    }

    if search.pairs.get(at + lookahead / 2) is some(soon) {
      for_children(soon, node => nodes.prefetch_base(node))
    }

    pair = search.pairs[at]
    at += 1
    prove if is_fair { search.is_within(roots, at, pair, u32.max_value()) }
    if (pair.before, pair.after) is (:child(one), :child(other))
        and nodes.digits_patched_between(one, other) is some(patched) {
      var digits = patched

      // No other slot has been patched between the two.
      proof if is_fair { same_slots_are_skipped(search, roots, at, pair, digits) }
      while pop_digit(edit digits) is some(digit) {
        invariant if is_fair { search.is_within(roots, at, pair, digits) }

        spec earlier = search
        search.compare(nodes.slot(one, digit), nodes.slot(other, digit), pair.shift + digit_bits)
        proof if is_fair {
          digit_is_done(
            earlier,
            search,
            roots,
            at,
            pair,
            digits | slots.bit_of(digit),
            digit,
            digits,
          )
        }
      }

      continue
    }

    if (pair.before, pair.after) is (:child(one), :child(other))
        and nodes.matching_leaves(one, other) is some((firsts, seconds)) {
      spec leaf = nodes.leaf_digits(one)

      // Every other slot is empty in both.
      proof if is_fair { same_slots_are_skipped(search, roots, at, pair, leaf) }
      for index, word in firsts {
        invariant if is_fair { search.is_within(roots, at, pair, digits_from(leaf, index)) }

        spec earlier = search
        search.compare_entries(Entry(word), Entry(seconds[index]))
        proof if is_fair {
          leaf_entry_is_done(earlier, search, roots, at, pair, leaf, index, firsts, seconds)
        }
      }

      proof if is_fair { digits_from_by_rank(leaf, firsts.size) }
      continue
    }

    unpack_slot(trie, pair.before, pair.shift, edit first, path_of)
    unpack_slot(trie, pair.after, pair.shift, edit second, path_of)
    var digits = differing_digits(first, second)
    proof if is_fair { same_slots_are_skipped(search, roots, at, pair, digits) }
    while pop_digit(edit digits) is some(digit) {
      invariant if is_fair { search.is_within(roots, at, pair, digits) }

      spec earlier = search
      search.compare(first.slot(digit), second.slot(digit), pair.shift + digit_bits)
      proof if is_fair {
        digit_is_done(earlier, search, roots, at, pair, digits | slots.bit_of(digit), digit, digits)
      }
    }
  }

  search.found
}

inline fn for_children(pair: Pair, visit: fn(Node)) {
  if pair.before is :child(node) { visit(node) }
  if pair.after is :child(node) { visit(node) }
}

inline fn Search.compare(edit self, before: Slot, after: Slot, shift: Int) {
  claim @has_compared(old self, Pair { before, after, shift })

  match (before, after) {
    (:entry(first), :entry(second)) => @compare_entries(first, second)
    (:child(_), _) | (_, :child(_)) => if before != after {
      @pairs.push(Pair { before, after, shift })
    }
    (:entry(entry), :empty) => @found.push(entry.removal())
    (:empty, :entry(entry)) => @found.push(entry.insertion())
    (:empty, :empty) => {}
  }
}

inline fn Search.compare_entries(edit self, before: Entry, after: Entry) {
  claim every shift: Int {
    @has_compared(old self, Pair { before: :entry(before), after: :entry(after), shift })
  }

  if before.key_number() != after.key_number() {
    @found.push(before.removal())
    @found.push(after.insertion())
  } else if before != after {
    @found.push(after.replacing(before))
  }
}

// Treats any slot as a node, so that it can be compared with a child. An entry stands for a node
// that holds only that entry.
inline fn unpack_slot(
  trie: Trie,
  slot: Slot,
  shift: Int,
  edit into: Unpacked,
  path_of: fn(u32) -> u64,
) {
  claim if is_formed(trie, slot, shift / digit_bits)
      and is_level(shift)
      and (if slot is :entry(entry) {
        path_of(entry.key_number()) == trie.path_of(entry.key_number())
      }) {
    every digit in 0..slot_count {
      into.slot(digit) == slot_below(trie, slot, shift / digit_bits, digit)
    }
  }

  if slot is :child(node) { return trie.nodes.unpack(node, edit into) }

  (into.entries, into.children) = (0, 0)
  if slot is :entry(entry) { into.set(digit_at(path_of(entry.key_number()), shift), slot) }
}

inline fn differing_digits(first: Unpacked, second: Unpacked) -> u32 {
  claim every digit in 0..slot_count {
    has_digit(result, digit) or first.slot(digit) == second.slot(digit)
  }

  other_kind = (first.entries ^ second.entries) | (first.children ^ second.children)
  other_word = masks.bitmask_x32(digit => first.words[digit] != second.words[digit])
  other_kind | (other_word & (first.entries | first.children))
}
