// What a node holds, however it's stored.

internal const digit_bits = 5
internal const slot_count = 32

internal type Digit = Int where 0 <= it < slot_count

// Says where a sealed node is stored. Versions share a subtree exactly when they have the same
// Node.
internal type Node = distinct u32

internal const empty_node = Node(0)

// Names a key and a value, which are stored elsewhere: the key by its number, and the value by how
// many were written to that key before it.
internal type Entry = distinct u64

internal fn Entry.new(key_number: u32, write: u32) -> Entry {
  claim result.key_number() == key_number and result.write() == write

  Entry((u64(key_number) << 32) | write)
}

internal fn Entry.key_number(self) -> u32 { u32(u64(self) >> 32) }

internal fn Entry.write(self) -> u32 { u32.wrap(u64(self)) }

// Stands for the write of a key that isn't in a version.
internal const absent = u32.max_value()

internal spec fn write_of(entry: Entry?) -> u32 { entry?.write() else absent }

// What an edit, a batch or a diff does to one key: which of its writes it has before and after.
internal data Edit { key_number: u32, before: u32, after: u32 }

internal fn Entry.insertion(self) -> Edit {
  Edit { key_number: @key_number(), before: absent, after: @write() }
}

internal fn Entry.removal(self) -> Edit { @insertion().undoing() }

internal fn Entry.replacing(self, earlier: Entry) -> Edit {
  Edit { ..@insertion(), before: earlier.write() }
}

internal fn Edit.undoing(self) -> Edit { Edit { ..self, before: @after, after: @before } }

internal type Slot = empty | entry(Entry) | child(Node)

// The entry or child that comes `steps` after this one.
internal inline fn Slot.after(self, steps: Int) -> Slot {
  match self {
    :empty => :empty
    :entry(entry) => :entry(Entry(u64(entry) + u64(steps)))
    :child(child) => :child(Node(u32(child) + u32(steps)))
  }
}

// The same, as a test. Nothing comes after an empty slot.
internal spec fn Slot.is_after(self, earlier: Slot, steps: Int) -> Bool {
  match (earlier, self) {
    (:entry(first), :entry(second)) => u64(second) == u64(first) + steps
    (:child(first), :child(second)) => u32(second) == u32(first) + steps
    else => steps == 0 and self == earlier
  }
}

// A node with a word for every digit, so that a slot can be changed without moving the others. A
// child is the low half of its word, and the word of an empty slot means nothing.
internal data Unpacked {
  entries: u32 = 0,
  children: u32 = 0,
  words: [u64; slot_count] = [0; slot_count],
}

// No slot holds both an entry and a child.
internal spec fn Unpacked.is_valid(self) -> Bool { (@entries & @children) == 0 }

// If this slot holds a child, the high half of its word is 0.
internal spec fn Unpacked.has_bare_child(self, digit: Digit) -> Bool {
  not has_digit(@children, digit) or @words[digit] < 1 << 32
}

internal inline fn Unpacked.slot(self, digit: Digit) -> Slot {
  if has_digit(@children, digit) { return :child(Node(u32.wrap(@words[digit]))) }
  if has_digit(@entries, digit) { :entry(Entry(@words[digit])) } else { :empty }
}

internal inline fn Unpacked.set(edit self, digit: Digit, slot: Slot) {
  claim @slot(digit) == slot and @has_bare_child(digit)
  claim every other in 0..slot_count {
    other == digit
      or (@slot(other) == (old self).slot(other) and @words[other] == old @words[other])
  }

  claim if (old self).is_valid() { @is_valid() }

  @entries = (@entries & ~bit_of(digit)) | (u32(slot is :entry(_)) << digit)
  @children = (@children & ~bit_of(digit)) | (u32(slot is :child(_)) << digit)
  match slot {
    :empty => {}
    :entry(entry) => @words[digit] = u64(entry)
    :child(child) => @words[digit] = u32(child)
  }
}

internal spec fn Unpacked.has_only(self, lone: Entry) -> Bool {
  any digit in 0..slot_count {
    every other in 0..slot_count {
      @slot(other) == if other == digit { Slot.entry(lone) } else { Slot.empty }
    }
  }
}

// Returns the node's entry, if it has one and nothing else.
internal fn Unpacked.lone_entry(self) -> Entry? {
  claim if result is some(lone) { @has_only(lone) }

  if @children != 0 or @entries.count_ones() != 1 { return none }
  Entry(@words[@entries.trailing_zeros()])
}

// Removes the lowest digit from a bitmap, and returns it.
internal inline fn pop_digit(edit digits: u32) -> Digit? {
  claim (result is none) == (old digits == 0)
  claim if result is some(lowest) { is_popped(old digits, lowest, digits) } else { digits == 0 }

  if digits == 0 { return none }
  digit = digits.trailing_zeros()
  digits &= digits - 1
  digit
}

// `after` is `before` without `lowest`, which was its lowest digit.
internal spec fn is_popped(before: u32, lowest: Digit, after: u32) -> Bool {
  has_digit(before, lowest)
    and rank(before, lowest) == 0
    and after.count_ones() == before.count_ones() - 1
    and every digit in 0..slot_count {
      has_digit(after, digit) == (has_digit(before, digit) and digit != lowest)
        and (not has_digit(after, digit) or rank(after, digit) == rank(before, digit) - 1)
    }
}

// How many of a bitmap's digits are below this one.
internal fn rank(digits: u32, digit: Digit) -> Int {
  claim 0 <= result and (not has_digit(digits, digit) or result < digits.count_ones())

  (digits & (bit_of(digit) - 1)).count_ones()
}

// The digit that has `index` others below it.
internal spec fn nth_digit(digits: u32, index: Int) -> Digit {
  opaque

  decreases max(index, 0)
  claim if 0 <= index < digits.count_ones() {
    has_digit(digits, result) and rank(digits, result) == index
  }

  if digits == 0 { return 0 }
  rest = digits & (digits - 1)
  prove is_popped(digits, digits.trailing_zeros(), rest)
  if index <= 0 { digits.trailing_zeros() } else { nth_digit(rest, index - 1) }
}

// A bitmap is 0 unless it has some digit.
internal spec fn some_digit(digits: u32) -> Digit {
  claim digits == 0 or has_digit(digits, result)

  if digits == 0 { 0 } else { digits.trailing_zeros() }
}

internal fn bit_of(digit: Digit) -> u32 { u32(1) << digit }

internal fn has_digit(digits: u32, digit: Digit) -> Bool { ((digits >> digit) & 1) == 1 }
