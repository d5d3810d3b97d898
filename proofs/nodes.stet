// What a stored node holds, in terms of the words and logs.

part of nodes

spec fn entry_digits(words: [u64], node: Node) -> u32 { low_half(words.get(Int(node)) else 0) }

spec fn child_digits(words: [u64], node: Node) -> u32 { high_half(words.get(Int(node)) else 0) }

spec fn children_start(words: [u64], node: Node) -> Int {
  Int(node) + 1 + entry_digits(words, node).count_ones()
}

// The words have all of a whole node at this position.
spec fn is_whole_at(words: [u64], node: Node) -> Bool {
  not is_patched(node)
    and (entry_digits(words, node) & child_digits(words, node)) == 0
    and child_digits(words, node).count_ones() <= 2 * (words.size - children_start(words, node))
}

spec fn half_word(words: [u64], start: Int, index: Int) -> Node {
  word = words.get(start + index / 2) else 0
  Node(if index % 2 == 0 { low_half(word) } else { high_half(word) })
}

spec fn whole_slot_at(words: [u64], node: Node, digit: Digit) -> Slot {
  (entries, children) = (entry_digits(words, node), child_digits(words, node))
  if has_digit(children, digit) {
    :child(half_word(words, children_start(words, node), rank(children, digit)))
  } else if has_digit(entries, digit) {
    :entry(Entry(words.get(Int(node) + 1 + rank(entries, digit)) else 0))
  } else {
    :empty
  }
}

// `rest` is what's left of `all` once its lowest `count` digits have been popped.
spec fn is_rest_of(all: u32, rest: u32, count: Int) -> Bool {
  count >= 0 and all.count_ones() == count + rest.count_ones() and every digit in 0..slot_count {
    if has_digit(rest, digit) {
      has_digit(all, digit) and rank(all, digit) == count + rank(rest, digit)
    } else {
      not has_digit(all, digit) or rank(all, digit) < count
    }
  }
}

spec fn is_done(all: u32, rest: u32, digit: Digit) -> Bool {
  has_digit(all, digit) and not has_digit(rest, digit)
}

// A stored node holds the same slots, whatever is added later.
internal proof fn stored_node_stays(earlier: Nodes, later: Nodes, node: Node) {
  require later.keeps(earlier), earlier.has(node)
  claim later.has(node)
  claim every digit in 0..slot_count { later.slot_of(node, digit) == earlier.slot_of(node, digit) }

  if is_patched(node) {
    log = earlier.logs[log_number(node)]
    whole_node_stays(earlier.words, later.words, log.base)
    patches.old_patches_stay(log, later.logs[log_number(node)], patch_count(node))
  } else {
    whole_node_stays(earlier.words, later.words, node)  // Words are only ever added at the end.
  }
}

proof fn whole_node_stays(earlier: [u64], later: [u64], node: Node) {
  require earlier.is_prefix_of(later), is_whole_at(earlier, node)
  claim is_whole_at(later, node)
  claim every digit in 0..slot_count {
    whole_slot_at(later, node, digit) == whole_slot_at(earlier, node, digit)
  }
}
