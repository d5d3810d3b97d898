fn slots_of(nodes: Nodes, node: Node) -> List<Slot> {
  List.filled_by(32, digit => nodes.slot(node, digit))
}

// Stores a copy of a node that has `slot` at `digit`.
fn Nodes.with_slot(edit self, node: Node, digit: Digit, slot: Slot) -> Node {
  var unpacked = Unpacked {}
  @unpack(node, edit unpacked)
  unpacked.set(digit, slot)
  @add(unpacked)
}

test "every copy of a node agrees with an array of slots" (changes: List<(Digit, Slot)>) {
  var nodes = Nodes.new(), node = empty_node, model = List.filled(32, Slot.empty)
  var earlier = List<(Node, List<Slot>)>()
  for (digit, slot) in changes {
    earlier.push((node, model))
    node = nodes.with_slot(node, digit, slot)
    model[digit] = slot
    expect slots_of(nodes, node) == model
  }

  for (old_node, slots) in earlier { expect slots_of(nodes, old_node) == slots }
}

test "a node takes one word, and one more for each entry" {
  var nodes = Nodes.new(), node = empty_node
  for digit in reverse 0..32 {
    before = nodes.word_count()
    node = nodes.with_slot(node, digit, :entry(Entry(u64(digit))))
    expect nodes.word_count() - before == 1 + (32 - digit)
  }

  expect slots_of(nodes, node) == List.filled_by(32, digit => Slot.entry(Entry(u64(digit))))

  before = nodes.word_count()
  node = nodes.with_slot(node, each(0, 7, 31), :empty)
  expect nodes.word_count() - before == 32
  expect slots_of(nodes, node).count(slot => slot is :empty) == 1
}

test "two nodes differ at the digits where their slots do" (
  common: List<(Digit, Slot)>,
  extra: List<(Digit, Slot)>,
) {
  var nodes = Nodes.new(), first = empty_node
  for (digit, slot) in common { first = nodes.with_slot(first, digit, slot) }

  // The second has other slots, and the third has the same bitmaps as the first.
  var second = first, third = first
  for (digit, slot) in extra {
    second = nodes.with_slot(second, digit, slot)
    if nodes.slot(third, digit) is :entry(_) {
      third = nodes.with_slot(third, digit, :entry(Entry(u64(digit))))
    }
  }

  for other in [second, third] {
    differing = nodes.differing_digits(first, other)
    for digit in 0..32 {
      expect has_digit(differing, digit) == (nodes.slot(first, digit) != nodes.slot(other, digit))
    }
  }
}
