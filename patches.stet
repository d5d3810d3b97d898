// Stores up to 63 successive copies of one node in 128 bytes, as the slots in which each differs
// from the last. A log only grows, so the copy that its first few patches describe never changes.
//
// A patch is a tag byte, which has a digit and says what happened to that slot. Usually the slot's
// entry or child is followed by the very next one, which is the key's next write or the child's
// next copy, and then the tag is all that's stored. Tags fill a log from the front, and the entries
// and children that have to be spelled out fill it from the back.

import masks
import ./slots { Digit, Entry, Node, Slot, Unpacked, bit_of, has_digit, pop_digit, slot_count }

part proofs/patches

internal const max_patches = 63
internal const log_words = 16
const log_room = 122

internal type PatchCount = Int where 0 <= it <= max_patches

// A tag's low five bits are its digit, and it has at most one of these.
const emptied: u8 = 1 << 5
const new_child: u8 = 1 << 6
const new_entry: u8 = 1 << 7

// `base` is the whole node that the first patch applies to.
internal type PatchLog {
  internal readonly base: Node,
  internal readonly size: u8 = 0,
  back: u8 = log_room,  // Where the entries and children begin.
  bytes: [u8; log_room] = [0; log_room],
}

// The first `earlier.size` patches are the same.
internal spec fn PatchLog.keeps(self, earlier: PatchLog) -> Bool {
  @base == earlier.base
    and @size >= earlier.size
    and @back <= earlier.back
    and every at in 0..log_room {
      earlier.size <= at < earlier.back or @bytes[at] == earlier.bytes[at]
    }
}

// The tags and what they spell out don't overlap, and each tag is of one kind.
internal spec fn PatchLog.is_valid(self) -> Bool {
  @size <= min(max_patches, @back)
    and @back == back_after(@bytes, @size)
    and every at in 0..@size { is_tag(@bytes[at]) }
}

// What the first `count` patches make of a slot that held `in_base`. That's none if they move on
// from a slot that has nothing after it.
internal spec fn PatchLog.slot_after(self, count: Int, digit: Digit, in_base: Slot) -> Slot? {
  patched_slot(@bytes, count, digit, in_base)
}

internal fn PatchLog.new(base: Node) -> PatchLog {
  claim result.is_valid() and result.size == 0 and result.base == base

  PatchLog { base }
}

// How a node differs from its last copy. `changed` has the digits of the slots that differ, and
// `replaced` has those among them that didn't just move on to the next entry or child.
internal data Patches { changed: u32 = 0, replaced: u32 = 0 }

internal spec fn Patches.is_valid(self) -> Bool {
  every digit in 0..slot_count {
    if has_digit(@replaced, digit) { has_digit(@changed, digit) }
  }
}

// Whether these say truly how one slot has changed.
internal spec fn Patches.describe(self, digit: Digit, before: Slot, after: Slot) -> Bool {
  if not has_digit(@changed, digit) { return after == before }
  has_digit(@replaced, digit) or after.is_after(before, 1)
}

internal spec fn Patches.plus(self, digit: Digit, is_next: Bool) -> Patches {
  opaque

  claim result.changed != 0
  claim every other in 0..slot_count {
    has_digit(result.changed, other) == (has_digit(@changed, other) or other == digit)
      and has_digit(result.replaced, other)
        == (has_digit(@replaced, other) or (other == digit and not is_next))
  }

  Patches { changed: @changed | bit_of(digit), replaced: @replaced | (u32(not is_next) << digit) }
}

internal inline fn Patches.add(edit self, digit: Digit, is_next: Bool) {
  claim self == (old self).plus(digit, is_next)

  @changed |= bit_of(digit)
  @replaced |= u32(not is_next) << digit
}

internal fn Patches.byte_count(self, node: Unpacked) -> Int {
  @changed.count_ones()
    + 8 * (@replaced & node.entries).count_ones()
    + 4 * (@replaced & node.children).count_ones()
}

// Adds the patches that lead to `node`. Returns false, and adds none, if they don't all fit.
internal inline fn PatchLog.add(edit self, patches: Patches, node: Unpacked) -> Bool {
  claim @keeps(old self) and (result or self == old self)
  claim if (old self).is_valid() { @is_valid() }
  claim if (old self).is_valid() and result {
    every digit in 0..slot_count {
      every in_base: Slot {
        if (old self).slot_after(old @size, digit, in_base) is some(before)
            and patches.describe(digit, before, node.slot(digit)) {
          @slot_after(@size, digit, in_base) == node.slot(digit)
        }
      }
    }
  }

  if @size + patches.changed.count_ones() > max_patches { return false }
  if @size + patches.byte_count(node) > @back { return false }

  var digits = patches.changed
  while pop_digit(edit digits) is some(digit) {
    invariant @keeps(old self) and @size + digits.count_ones() <= max_patches
    invariant if (old self).is_valid() { @is_valid() }
    invariant every other in 0..slot_count {
      not has_digit(digits, other) or has_digit(patches.changed, other)
    }

    invariant if (old self).is_valid() {
      every other in 0..slot_count {
        every in_base: Slot {
          if (old self).slot_after(old @size, other, in_base) is some(before)
              and patches.describe(other, before, node.slot(other)) {
            @slot_after(@size, other, in_base)
              == if has_digit(digits, other) { before } else { node.slot(other) }
          }
        }
      }
    }

    spec earlier = self
    kind = if has_digit(patches.replaced, digit) { @spell_out(node.slot(digit)) } else { 0 }
    if @size >= @back { panic("the patches were measured, and fit") }
    @bytes[@size] = kind | u8(digit)
    @size += 1
    prove digit_of(kind | u8(digit)) == digit and kind_of(kind | u8(digit)) == kind
    proof if (old self).is_valid() {
      one_more_patch(earlier, self, digit, if kind == 0 { none } else { node.slot(digit) })
    }
  }

  true
}

// The usual case of that, in which one slot moves on to its next entry or child.
internal inline fn PatchLog.add_next(edit self, digit: Digit) -> Bool {
  claim @keeps(old self) and (result or self == old self)
  claim if (old self).is_valid() and result { @has_one_more_patch(old self, digit, none) }

  if @size >= min(max_patches, @back) { return false }

  @bytes[@size] = u8(digit)
  @size += 1
  proof if (old self).is_valid() { one_more_patch(old self, self, digit, none) }
  true
}

// Returns the kind of tag that goes with the slot.
inline fn PatchLog.spell_out(edit self, slot: Slot) -> u8 {
  claim result is patches.emptied | patches.new_child | patches.new_entry
  claim @back == old @back - spelled_size(result)
  claim if old @back <= log_room { spelled_at(@bytes, result, @back) == slot }
  claim every at in 0..log_room { @back <= at < old @back or @bytes[at] == old @bytes[at] }

  match slot {
    :empty => emptied
    :child(child) => {
      @back -= 4
      @bytes.store_le32(@back, u32(child))
      new_child
    }
    :entry(entry) => {
      @back -= 8
      @bytes.store_le64(@back, u64(entry))
      new_entry
    }
  }
}

// Reads what a tag spelled out, and moves `back` past it.
inline fn PatchLog.spelled_slot(self, tag: u8, edit back: Int) -> Slot {
  claim if is_tag(tag) and tag >= emptied {
    back == old back - spelled_size(kind_of(tag))
      and result == spelled_at(@bytes, kind_of(tag), back)
  }

  if (tag & new_entry) != 0 {
    back -= 8
    :entry(Entry(@bytes.load_le64(back)))
  } else if (tag & new_child) != 0 {
    back -= 4
    :child(Node(@bytes.load_le32(back)))
  } else {
    :empty
  }
}

// `node` is `base` with the first `count` patches.
internal spec fn PatchLog.has_replayed(self, count: Int, base: Unpacked, node: Unpacked) -> Bool {
  every digit in 0..slot_count {
    if base.has_bare_child(digit) and @slot_after(count, digit, base.slot(digit)) is some(slot) {
      node.slot(digit) == slot and node.has_bare_child(digit)
    }
  }
}

// Turns the base into the copy that has the first `count` patches.
internal fn PatchLog.replay(self, count: PatchCount, edit node: Unpacked) {
  claim if (old node).is_valid() { node.is_valid() }
  claim if @is_valid() and count <= @size { @has_replayed(count, old node, node) }

  var back = log_room
  for at, tag in @bytes[..count] {
    invariant if @is_valid() and count <= @size { back == back_after(@bytes, at) }
    invariant if @is_valid() and count <= @size { @has_replayed(at, old node, node) }

    if tag < emptied {
      node.words[tag] += 1
    } else {
      node.set(digit_of(tag), @spelled_slot(tag, edit back))
    }
  }
}

// Returns one slot of that copy, by looking at all the tags at once.
internal inline fn PatchLog.slot(
  self,
  count: PatchCount,
  digit: Digit,
  in_base: fn() -> Slot,
) -> Slot {
  claim if @is_valid() and count <= @size and @slot_after(count, digit, in_base()) is some(slot) {
    result == slot
  }

  own = @tags_where(tag => (tag & 31) == u8(digit)) & first_bits(count)
  replacing = own & ~@tags_where(tag => tag < emptied)
  prove marks_digit(own, @bytes, count, digit)
  prove every at in 0..64 {
    has_bit(replacing, at) == (has_bit(own, at) and @bytes[at] >= emptied)
  }

  if replacing == 0 {
    proof moves_on_once_for_each_tag(@bytes, own, 0, count, digit, in_base())
    return in_base().after(own.count_ones())
  }

  last = replacing.bit_width() - 1
  prove has_bit(replacing, last) and every at in last + 1..64 { not has_bit(replacing, at) }
  proof moves_on_once_for_each_tag(@bytes, own, last + 1, count, digit, in_base())
  proof count_from(own, last)
  entries = @tags_where(tag => (tag & new_entry) != 0)
  children = @tags_where(tag => (tag & new_child) != 0)
  proof if @is_valid() and count <= @size { back_by_counting(@bytes, entries, children, last) }
  var back = log_room - 8 * count_below(entries, last) - 4 * count_below(children, last)
  @spelled_slot(@bytes[last], edit back).after((own >> last).count_ones() - 1)
}

// Returns a bitmap of the digits that these patches change.
internal inline fn PatchLog.digits_in(self, start: PatchCount, end: PatchCount) -> u32 {
  claim every digit in 0..slot_count {
    every in_base: Slot {
      has_digit(result, digit)
        or @slot_after(end, digit, in_base) == @slot_after(start, digit, in_base)
    }
  }

  var digits = u32(0)
  for tag in @bytes[start..end] { digits |= bit_of(digit_of(tag)) }

  digits
}

inline fn PatchLog.tags_where(self, is_wanted: fn(u8) -> Bool) -> u64 {
  masks.bitmask_x64(at => is_wanted(@bytes[at]))
}

fn first_bits(count: PatchCount) -> u64 { (u64(1) << count) - 1 }

inline fn count_below(bits: u64, end: PatchCount) -> Int { (bits & first_bits(end)).count_ones() }

fn digit_of(tag: u8) -> Digit { tag & 31 }
