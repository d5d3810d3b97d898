// Stores up to 63 successive copies of one node in 128 bytes, as the slots in which each differs
// from the last. A log only grows, so the copy that its first few patches describe never changes.
//
// A patch is a tag byte, which has a digit and says what happened to that slot. Usually the slot's
// entry or child is followed by the very next one, which is the key's next write or the child's
// next copy, and then the tag is all that's stored. Tags fill a log from the front, and the entries
// and children that have to be spelled out fill it from the back.

import masks
import ./slots { Digit, Entry, Node, Slot, Unpacked, bit_of, pop_digit }

internal const max_patches = 63
internal const log_words = 16
const log_room = 122

internal type PatchCount = Int where 0 <= it <= max_patches

// A tag's low five bits are its digit, and it has at most one of these.
const emptied: u8 = 1 << 5
const new_child: u8 = 1 << 6
const new_entry: u8 = 1 << 7

// `base` is the whole node that the first patch applies to.
internal type PatchLog {
  internal readonly base: Node,
  internal readonly size: u8 = 0,
  back: u8 = log_room,  // Where the entries and children begin.
  bytes: [u8; log_room] = [0; log_room],
}

// The first `earlier.size` patches are the same.
internal spec fn PatchLog.keeps(self, earlier: PatchLog) -> Bool {
  @base == earlier.base
    and @size >= earlier.size
    and @back <= earlier.back
    and every at in 0..log_room {
      earlier.size <= at < earlier.back or @bytes[at] == earlier.bytes[at]
    }
}

internal fn PatchLog.new(base: Node) -> PatchLog { PatchLog { base } }

// How a node differs from its last copy. `changed` has the digits of the slots that differ, and
// `replaced` has those among them that didn't just move on to the next entry or child.
internal data Patches { changed: u32 = 0, replaced: u32 = 0 }

internal inline fn Patches.add(edit self, digit: Digit, is_next: Bool) {
  @changed |= bit_of(digit)
  @replaced |= u32(not is_next) << digit
}

internal fn Patches.byte_count(self, node: Unpacked) -> Int {
  @changed.count_ones()
    + 8 * (@replaced & node.entries).count_ones()
    + 4 * (@replaced & node.children).count_ones()
}

// Adds the patches that lead to `node`. Returns false, and adds none, if they don't all fit.
internal inline fn PatchLog.add(edit self, patches: Patches, node: Unpacked) -> Bool {
  if @size + patches.changed.count_ones() > max_patches { return false }
  if @size + patches.byte_count(node) > @back { return false }

  var digits = patches.changed
  while pop_digit(edit digits) is some(digit) {
    invariant @keeps(old self)

    kind = if (patches.replaced & bit_of(digit)) == 0 { 0 } else { @spell_out(node.slot(digit)) }
    if @size >= @back { panic("the patches were measured, and fit") }
    @bytes[@size] = kind | u8(digit)
    @size += 1
  }

  true
}

// The usual case of that, in which one slot moves on to its next entry or child.
internal inline fn PatchLog.add_next(edit self, digit: Digit) -> Bool {
  if @size >= min(max_patches, @back) { return false }

  @bytes[@size] = u8(digit)
  @size += 1
  true
}

// Returns the kind of tag that goes with the slot.
inline fn PatchLog.spell_out(edit self, slot: Slot) -> u8 {
  match slot {
    :empty => emptied
    :child(child) => {
      @back -= 4
      @bytes.store_le32(@back, u32(child))
      new_child
    }
    :entry(entry) => {
      @back -= 8
      @bytes.store_le64(@back, u64(entry))
      new_entry
    }
  }
}

// Reads what a tag spelled out, and moves `back` past it.
inline fn PatchLog.spelled_slot(self, tag: u8, edit back: Int) -> Slot {
  if (tag & new_entry) != 0 {
    back -= 8
    :entry(Entry(@bytes.load_le64(back)))
  } else if (tag & new_child) != 0 {
    back -= 4
    :child(Node(@bytes.load_le32(back)))
  } else {
    :empty
  }
}

// Turns the base into the copy that has the first `count` patches.
internal fn PatchLog.replay(self, count: PatchCount, edit node: Unpacked) {
  var back = log_room
  for tag in @bytes[..count] {
    if tag < emptied {
      node.words[tag] += 1
    } else {
      node.set(digit_of(tag), @spelled_slot(tag, edit back))
    }
  }
}

// Returns one slot of that copy, by looking at all the tags at once.
internal inline fn PatchLog.slot(
  self,
  count: PatchCount,
  digit: Digit,
  in_base: fn() -> Slot,
) -> Slot {
  own = @tags_where(tag => (tag & 31) == u8(digit)) & first_bits(count)
  replacing = own & ~@tags_where(tag => tag < emptied)
  if replacing == 0 { return in_base().after(own.count_ones()) }

  last = replacing.bit_width() - 1
  entries = (@tags_where(tag => (tag & new_entry) != 0) & first_bits(last)).count_ones()
  children = (@tags_where(tag => (tag & new_child) != 0) & first_bits(last)).count_ones()
  var back = log_room - 8 * entries - 4 * children
  @spelled_slot(@bytes[last], edit back).after((own >> last).count_ones() - 1)
}

// Returns a bitmap of the digits that these patches change.
internal inline fn PatchLog.digits_in(self, start: PatchCount, end: PatchCount) -> u32 {
  var digits = u32(0)
  for tag in @bytes[start..end] { digits |= bit_of(digit_of(tag)) }
  digits
}

inline fn PatchLog.tags_where(self, is_wanted: fn(u8) -> Bool) -> u64 {
  masks.bitmask_x64(at => is_wanted(@bytes[at]))
}

fn first_bits(count: PatchCount) -> u64 { (u64(1) << count) - 1 }

fn digit_of(tag: u8) -> Digit { tag & 31 }
