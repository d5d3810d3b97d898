// What a log's bytes mean, read plainly, one patch after another.

part of patches

spec fn kind_of(tag: u8) -> u8 { tag & 0xe0 }

spec fn is_tag(tag: u8) -> Bool {
  kind_of(tag) is 0 | patches.emptied | patches.new_child | patches.new_entry
}

spec fn spelled_size(kind: u8) -> Int {
  if kind == new_entry { 8 } else if kind == new_child { 4 } else { 0 }
}

// Where the entries and children of the first `count` patches begin.
spec fn back_after(bytes: [u8; log_room], count: Int) -> Int {
  claim result <= log_room

  if count <= 0 or count > log_room { return log_room }
  back_after(bytes, count - 1) - spelled_size(kind_of(bytes[count - 1]))
}

spec fn spelled_at(bytes: [u8; log_room], kind: u8, back: Int) -> Slot {
  if kind == new_entry and 0 <= back <= log_room - 8 { return :entry(Entry(bytes.load_le64(back))) }
  if kind == new_child and 0 <= back <= log_room - 4 { return :child(Node(bytes.load_le32(back))) }
  :empty
}

spec fn next_slot(slot: Slot?) -> Slot? {
  match try slot {
    :empty => none
    :entry(entry) => :entry(Entry(try u64.of(u64(entry) + 1)))
    :child(child) => :child(Node(try u32.of(u32(child) + 1)))
  }
}

spec fn patched_slot(bytes: [u8; log_room], count: Int, digit: Digit, in_base: Slot) -> Slot? {
  if count <= 0 or count > log_room { return in_base }

  tag = bytes[count - 1]
  before = patched_slot(bytes, count - 1, digit, in_base)
  if digit_of(tag) != digit { return before }
  if tag < emptied {
    next_slot(before)
  } else {
    spelled_at(bytes, kind_of(tag), back_after(bytes, count))
  }
}

// This is `earlier` with a patch that replaces one slot, or that moves it on if that's none.
internal spec fn PatchLog.has_one_more_patch(
  self,
  earlier: PatchLog,
  digit: Digit,
  replacement: Slot?,
) -> Bool {
  @is_valid() and @size == earlier.size + 1 and every other in 0..slot_count {
    every in_base: Slot {
      before = earlier.slot_after(earlier.size, other, in_base)
      @slot_after(@size, other, in_base)
        == if other != digit { before } else { replacement else next_slot(before) }
    }
  }
}

// A copy reads the same however many patches are added after it.
internal proof fn old_patches_stay(earlier: PatchLog, later: PatchLog, count: Int) {
  require earlier.is_valid(), later.keeps(earlier), 0 <= count <= earlier.size
  decreases count
  claim back_after(later.bytes, count) == back_after(earlier.bytes, count)
  claim every digit in 0..slot_count {
    every in_base: Slot {
      later.slot_after(count, digit, in_base) == earlier.slot_after(count, digit, in_base)
    }
  }

  if count > 0 { old_patches_stay(earlier, later, count - 1) }
}

proof fn one_more_patch(earlier: PatchLog, later: PatchLog, digit: Digit, replacement: Slot?) {
  spec tag = later.bytes[earlier.size]

  require earlier.is_valid(), later.keeps(earlier)
  require later.size == earlier.size + 1 <= min(max_patches, later.back)
  require is_tag(tag),
    digit_of(tag) == digit,
    later.back == earlier.back - spelled_size(kind_of(tag))
  require replacement
    == if kind_of(tag) == 0 {
      none
    } else {
      some(spelled_at(later.bytes, kind_of(tag), later.back))
    }

  claim later.has_one_more_patch(earlier, digit, replacement)

  old_patches_stay(earlier, later, earlier.size)
}

// `own` has a bit for each of the first `count` tags that has this digit.
spec fn marks_digit(own: u64, bytes: [u8; log_room], count: Int, digit: Digit) -> Bool {
  every at in 0..64 {
    has_bit(own, at) == (at < count and digit_of(bytes[at]) == digit)
  }
}

proof fn count_from(bits: u64, start: Int) {
  require 0 <= start < 63
  claim (bits >> start).count_ones()
    == (bits >> (start + 1)).count_ones() + Int(has_bit(bits, start))
}

proof fn moves_on_once_for_each_tag(
  bytes: [u8; log_room],
  own: u64,
  start: Int,
  count: PatchCount,
  digit: Digit,
  in_base: Slot,
) {
  require 0 <= start <= count, marks_digit(own, bytes, count, digit)
  require every at in start..count { not has_bit(own, at) or bytes[at] < emptied }
  decreases count - start
  claim if patched_slot(bytes, count, digit, in_base) is some(last) {
    patched_slot(bytes, start, digit, in_base) is some(first)
      and last.is_after(first, (own >> start).count_ones())
  }

  if start < count {
    moves_on_once_for_each_tag(bytes, own, start + 1, count, digit, in_base)
    count_from(own, start)
  } else {
    no_bits_from(own, start)
  }
}

proof fn no_bits_from(bits: u64, start: PatchCount) {
  require every at in 0..64 { at < start or not has_bit(bits, at) }
  claim (bits >> start).count_ones() == 0
}

proof fn count_up_to(bits: u64, end: Int) {
  require 0 <= end < max_patches
  claim count_below(bits, end + 1) == count_below(bits, end) + Int(has_bit(bits, end))
}

proof fn back_by_counting(bytes: [u8; log_room], entries: u64, children: u64, count: PatchCount) {
  require every at in 0..count {
    is_tag(bytes[at])
      and has_bit(entries, at) == ((bytes[at] & new_entry) != 0)
      and has_bit(children, at) == ((bytes[at] & new_child) != 0)
  }

  decreases count
  claim back_after(bytes, count)
    == log_room - 8 * count_below(entries, count) - 4 * count_below(children, count)

  if count > 0 {
    back_by_counting(bytes, entries, children, count - 1)
    count_up_to(entries, count - 1)
    count_up_to(children, count - 1)
  }
}
