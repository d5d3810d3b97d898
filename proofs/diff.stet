// Why a diff's search finds each difference once. Every edit that's to be found is either in
// `found` already, or lies under exactly one of the pairs that are still to be compared.

part of diff

// `change` is what turns one of a key's entries into another.
internal spec fn differ_by(before: Entry?, after: Entry?, change: Edit) -> Bool {
  before != after and change.before == write_of(before) and change.after == write_of(after)
}

spec fn entry_under(trie: Trie, slot: Slot, level: Int, key: u32) -> Entry? {
  found_under(trie.nodes, slot, level, key, trie.path_of(key))
}

// What a diff needs of `is_placed`, with no route: a key is only under the digit that its path has.
spec fn is_formed(trie: Trie, slot: Slot, level: Int) -> Bool {
  decreases max(max_levels - level, 0)

  match slot {
    :empty => true
    :entry(entry) => entry.key_number() < trie.hashes.size
    :child(node) => level < max_levels and trie.nodes.has(node) and every digit in 0..slot_count {
      below = trie.nodes.slot_of(node, digit)
      is_formed(trie, below, level + 1) and every key: u32 {
        entry_under(trie, below, level + 1, key) is none
          or digit_on(trie.path_of(key), level) == digit
      }
    }
  }
}

proof fn placed_is_formed(trie: Trie, slot: Slot, route: [Int]) {
  require is_placed(trie.nodes, trie.hashes, slot, route)
  decreases max(max_levels - route.size, 0)
  claim is_formed(trie, slot, route.size)
  claim every key: u32 {
    entry_under(trie, slot, route.size, key) is none
      or (key < trie.hashes.size and leads(route, trie.path_of(key)))
  }

  if slot is :child(node) {
    prove every digit in 0..slot_count {
      below = trie.nodes.slot_of(node, digit)
      is_formed(trie, below, route.size + 1) and every key: u32 {
        entry_under(trie, below, route.size + 1, key) is none
          or (key < trie.hashes.size and leads(route + [digit], trie.path_of(key)))
      }
    } by {
      placed_is_formed(trie, trie.nodes.slot_of(node, digit), route + [digit])
    }
  }
}

// An entry stands for a node that holds only that entry.
spec fn slot_below(trie: Trie, slot: Slot, level: Int, digit: Digit) -> Slot {
  match slot {
    :child(node) => trie.nodes.slot_of(node, digit)
    :entry(entry) if digit_on(trie.path_of(entry.key_number()), level) == digit => slot
    else => :empty
  }
}

proof fn slot_splits(trie: Trie, slot: Slot, level: Int, digit: Digit) {
  spec below = slot_below(trie, slot, level, digit)

  require is_formed(trie, slot, level)

  claim is_formed(trie, below, level + 1)
  claim every key: u32 {
    entry_under(trie, below, level + 1, key)
      == if digit_on(trie.path_of(key), level) == digit {
        entry_under(trie, slot, level, key)
      } else {
        none
      }
  }
}

spec fn is_level(shift: Int) -> Bool {
  shift % digit_bits == 0 and 0 <= shift < digit_bits * max_levels
}

spec fn Pair.level(self) -> Int { @shift / digit_bits }

spec fn Pair.is_formed(self, trie: Trie) -> Bool {
  is_level(@shift) and is_formed(trie, @before, @level()) and is_formed(trie, @after, @level())
}

spec fn Pair.below(self, trie: Trie, digit: Digit) -> Pair {
  Pair {
    before: slot_below(trie, @before, @level(), digit),
    after: slot_below(trie, @after, @level(), digit),
    shift: @shift.clamp(0, 100) + digit_bits,
  }
}

// 1 if this edit lies under the pair, and otherwise 0.
spec fn Pair.yields(self, trie: Trie, change: Edit) -> Int {
  opaque

  Int(
    differ_by(
      entry_under(trie, @before, @level(), change.key_number),
      entry_under(trie, @after, @level(), change.key_number),
      change,
    )
  )
}

spec fn Pair.digit_for(self, trie: Trie, change: Edit) -> Digit {
  digit_on(trie.path_of(change.key_number), @level())
}

// How often an edit has been found, or will be under the pairs from `at` on.
spec fn Search.total(self, at: Int, change: Edit) -> Int {
  @found.count_of(change)
    + @pairs[at.clamp(0, @pairs.size)..].sum(pair => pair.yields(@trie, change))
}

spec fn Search.has_formed_pairs(self, at: Int) -> Bool {
  0 <= at <= @pairs.size and every pair in @pairs { pair.is_formed(@trie) }
}

spec fn Search.is_under_way(self, roots: Pair, at: Int) -> Bool {
  @has_formed_pairs(at) and every change: Edit { @total(at, change) == roots.yields(@trie, change) }
}

// The same, but that these digits of `pair` are still to be compared.
spec fn Search.is_within(self, roots: Pair, at: Int, pair: Pair, digits: u32) -> Bool {
  @has_formed_pairs(at) and pair.is_formed(@trie) and every change: Edit {
    left = if has_digit(digits, pair.digit_for(@trie, change)) {
      pair.yields(@trie, change)
    } else {
      0
    }

    @total(at, change) + left == roots.yields(@trie, change)
  }
}

// This is `earlier`, with `pair` either queued or settled at once.
spec fn Search.has_compared(self, earlier: Search, pair: Pair) -> Bool {
  if pair.before != pair.after and (pair.before is :child(_) or pair.after is :child(_)) {
    return @pairs == earlier.pairs + [pair] and @found == earlier.found
  }

  @pairs == earlier.pairs and every change: Edit {
    @found.count_of(change) == earlier.found.count_of(change) + pair.yields(@trie, change)
  }
}

proof fn pair_splits(trie: Trie, pair: Pair, digit: Digit) {
  spec below = pair.below(trie, digit)

  require pair.is_formed(trie)

  claim if below.before is :child(_) or below.after is :child(_) { below.is_formed(trie) }
  claim every change: Edit {
    below.yields(trie, change)
      == if pair.digit_for(trie, change) == digit { pair.yields(trie, change) } else { 0 }
  }

  claim if below.before == below.after {
    every change: Edit { below.yields(trie, change) == 0 }
  }

  slot_splits(trie, pair.before, pair.level(), digit)  // A pair splits as its sides do.
  slot_splits(trie, pair.after, pair.level(), digit)   // Both sides split in the same way.
}

proof fn same_slots_are_skipped(search: Search, roots: Pair, at: Int, pair: Pair, digits: u32) {
  require search.is_within(roots, at, pair, u32.max_value())
  require every digit in 0..slot_count {
    has_digit(digits, digit)
      or pair.below(search.trie, digit).before == pair.below(search.trie, digit).after
  }

  claim search.is_within(roots, at, pair, digits)

  prove every change: Edit {
    has_digit(digits, pair.digit_for(search.trie, change)) or pair.yields(search.trie, change) == 0
  } by {
    pair_splits(search.trie, pair, pair.digit_for(search.trie, change))
  }
}

proof fn digit_is_done(
  earlier: Search,
  later: Search,
  roots: Pair,
  at: Int,
  pair: Pair,
  digits: u32,
  digit: Digit,
  rest: u32,
) {
  spec below = pair.below(earlier.trie, digit)

  require earlier.is_within(roots, at, pair, digits),
    identical(later.trie, earlier.trie),
    later.has_compared(earlier, below)
  require has_digit(digits, digit),
    every other in 0..slot_count {
      has_digit(rest, other) == (has_digit(digits, other) and other != digit)
    }

  claim later.is_within(roots, at, pair, rest)

  pair_splits(earlier.trie, pair, digit)
  prove every change: Edit {
    later.total(at, change) == earlier.total(at, change) + below.yields(earlier.trie, change)
  }
}

// A bitmap without its lowest `count` digits.
spec fn digits_from(digits: u32, count: Int) -> u32 {
  decreases max(count, 0)

  if count <= 0 { return digits }
  digits_from(digits, count - 1) & ~slots.bit_of(slots.nth_digit(digits, count - 1))
}

proof fn digits_from_by_rank(digits: u32, count: Int) {
  require 0 <= count <= digits.count_ones()
  decreases count
  claim every digit in 0..slot_count {
    has_digit(digits_from(digits, count), digit)
      == (has_digit(digits, digit) and rank(digits, digit) >= count)
  }

  if count > 0 {
    digits_from_by_rank(digits, count - 1)
    prove every digit in 0..slot_count {
      if has_digit(digits, digit) and rank(digits, digit) == count - 1 {
        digit == slots.nth_digit(digits, count - 1)
      }
    } by {
      ranks_differ(digits, digit, slots.nth_digit(digits, count - 1))
    }
  }
}

proof fn ranks_differ(digits: u32, first: Digit, second: Digit) {
  require has_digit(digits, first), has_digit(digits, second)
  claim if rank(digits, first) == rank(digits, second) { first == second }
}

proof fn leaf_entry_is_done(
  earlier: Search,
  later: Search,
  roots: Pair,
  at: Int,
  pair: Pair,
  leaf: u32,
  index: Int,
  firsts: [u64],
  seconds: [u64],
) {
  spec nodes = earlier.trie.nodes

  require pair.before is :child(one) and nodes.is_leaf(one, leaf, firsts)
  require pair.after is :child(other) and nodes.is_leaf(other, leaf, seconds)
  require 0 <= index < firsts.size,
    earlier.is_within(roots, at, pair, digits_from(leaf, index)),
    identical(later.trie, earlier.trie)
  require later.has_compared(earlier, Pair {
    before: :entry(Entry(firsts[index])),
    after: :entry(Entry(seconds[index])),
    shift: pair.shift + digit_bits,
  })

  claim later.is_within(roots, at, pair, digits_from(leaf, index + 1))

  digits_from_by_rank(leaf, index)
  digit_is_done(
    earlier,
    later,
    roots,
    at,
    pair,
    digits_from(leaf, index),
    slots.nth_digit(leaf, index),
    digits_from(leaf, index + 1),
  )
}
