import random
import ./slots { empty_node }

fn slots_of(nodes: Nodes, node: Node) -> List<Slot> {
  List.filled_by(32, digit => nodes.slot(node, digit))
}

// Stores a copy of a node that has `slot` at `digit`.
fn Nodes.with_slot(edit self, node: Node, digit: Digit, slot: Slot) -> Node {
  var unpacked = Unpacked {}
  @unpack(node, edit unpacked)
  unpacked.set(digit, slot)
  @add_whole(unpacked)
}

test "every copy of a node agrees with an array of slots" (changes: List<(Digit, Slot)>) {
  var nodes = Nodes.new(), node = empty_node, model = List.filled(32, Slot.empty)
  var earlier = List<(Node, List<Slot>)>()
  for (digit, slot) in changes {
    earlier.push((node, model))
    node = nodes.with_slot(node, digit, slot)
    model[digit] = slot
    expect slots_of(nodes, node) == model
  }

  for (old_node, slots) in earlier { expect slots_of(nodes, old_node) == slots }
}

test "a node takes one word, and one more for each entry" {
  var nodes = Nodes.new(), node = empty_node
  for digit in reverse 0..32 {
    before = nodes.word_count()
    node = nodes.with_slot(node, digit, :entry(Entry(u64(digit))))
    expect nodes.word_count() - before == 1 + (32 - digit)
  }

  expect slots_of(nodes, node) == List.filled_by(32, digit => Slot.entry(Entry(u64(digit))))

  before = nodes.word_count()
  node = nodes.with_slot(node, each(0, 7, 31), :empty)
  expect nodes.word_count() - before == 32
  expect slots_of(nodes, node).count(slot => slot is :empty) == 1
}

// A slot moves on to its next entry or child, or is replaced.
type Patch = next | replace(Slot)

// A copy is made from the one that's `back` copies before the newest.
data Revision { back: Int, patches: Map<Digit, Patch>, age: Int }

fn random_slot(edit rng: random.Rng) -> Slot {
  match rng.below(3) {
    0 => :empty
    1 => :entry(Entry.new(u32(rng.below(1 << 31)), u32(rng.below(1 << 31))))
    else => :child(Node(u32(rng.below((1 << 32) - 1000))))
  }
}

// `rarity` sets how seldom a copy does anything but move one slot on, which fills a log with tags.
fn random_revision(edit rng: random.Rng, digit_count: Int, rarity: Int) -> Revision {
  var patches = Map<Digit, Patch>()
  for _ in 0..=if rng.below(rarity) == 0 { rng.below(12) } else { 0 } {
    patch: Patch = if rng.below(rarity) == 0 { :replace(random_slot(edit rng)) } else { :next }
    patches[31 - rng.below(digit_count)] = patch
  }

  back = if rng.below(5 * rarity) == 0 { rng.below(5) } else { 0 }
  Revision { back, patches, age: if rng.below(5 * rarity) == 0 { 5000 } else { 1 } }
}

test "patched copies agree with arrays of slots, whatever is added later" (seed: u64) {
  var nodes = Nodes.new(), rng = random.new(seed)
  nodes.max_logs = [1, 1000, 1000][rng.below(3)]
  digit_count = 1 + rng.below(32)
  rarity = [1, 3, 50][rng.below(3)]

  var copies: List<(Node, List<Slot>)> = [(empty_node, List.filled(32, Slot.empty))]
  for _ in 0..150 {
    Revision { back, patches: wanted, age } = random_revision(edit rng, digit_count, rarity)
    var (origin, model) = copies[max(copies.size - 1 - back, 0)]
    var node = Unpacked {}, patches = Patches {}
    for digit, patch in wanted {
      model[digit] = if patch is :replace(slot) { slot } else { model[digit].after(1) }
      patches.changed |= bit_of(digit)
      if patch is :replace(_) { patches.replaced |= bit_of(digit) }
    }

    for digit, slot in model { node.set(digit, slot) }
    copies.push((nodes.add_copy(origin, patches, node, age), model))
  }

  expect nodes.logs.size <= nodes.max_logs
  for (node, model) in copies {
    var unpacked = Unpacked {}
    nodes.unpack(node, edit unpacked)
    expect slots_of(nodes, node) == model
    expect List.filled_by(32, digit => unpacked.slot(digit)) == model
  }

  for at in 3..copies.size {
    ((first, one), (second, other)) = (copies[at - 3], copies[at])
    patched = nodes.digits_patched_between(first, second) else continue
    for digit in 0..32 {
      expect has_digit(patched, digit) or one[digit] == other[digit]
    }
  }
}

test "63 copies of a busy node share one log, and an idle one is stored whole" {
  var nodes = Nodes.new(), node = Unpacked {}
  node.set(9, :entry(Entry(0)))
  var newest = nodes.add_whole(node)
  before = nodes.word_count()
  for write in 1..=u64(63) {
    node.set(9, :entry(Entry(write)))
    newest = nodes.add_copy(newest, Patches { changed: bit_of(9) }, node, 1)
  }

  expect nodes.word_count() - before == 16 and nodes.slot(newest, 9) == :entry(Entry(63))

  whole = nodes.add_whole(node)
  node.set(9, :entry(Entry(64)))
  expect not is_patched(nodes.add_copy(newest, Patches { changed: bit_of(9) }, node, 1))
  expect not is_patched(nodes.add_copy(whole, Patches { changed: bit_of(9) }, node, 5000))
}
