// What each step of a history changed, and which version it led to.
//
// Most steps give a key its next value and add one patch to the root's log. Such a step is stored
// as just its new entry, and its version is worked out from the last step that was stored in full.

import ./hamt { Version }
import ./slots { Edit, Entry, absent }

// A step that's stored in full. Its edits begin where those of the mark before it end.
data Mark<K, V> { version: Version<K, V>, edits_end: u32 }

// In a history, a key's next write replaces its last one, so an edit needs only one of the two. The
// top bit of `key` says that the key was added, and the top bit of `write` that it was removed.
data PackedEdit { key: u32, write: u32 }

// A store's key numbers and writes are all below this.
const top_bit: u32 = 1 << 31
const mark_bit: u64 = 1 << 63

fn pack(change: Edit) -> PackedEdit {
  if change.after == absent {
    return PackedEdit { key: change.key_number, write: change.before + top_bit }
  }

  PackedEdit {
    key: change.key_number + top_bit * u32(change.before == absent),
    write: change.after,
  }
}

inline fn PackedEdit.unpack(self) -> Edit {
  if @write >= top_bit { return Entry.new(@key, @write - top_bit).removal() }
  if @key >= top_bit { return Entry.new(@key - top_bit, @write).insertion() }
  Edit { key_number: @key, before: @write - 1, after: @write }
}

// Each of `steps` is an Entry, or else `mark_bit` plus the number of its mark.
internal type Timeline<K, V> {
  steps: List<u64>,
  marks: List<Mark<K, V>>,
  edits: List<PackedEdit> = [],
  internal readonly newest: Version<K, V>,
} where steps.size > 0

internal fn Timeline.new(first: Version<K, V>) -> Timeline<K, V> {
  Timeline { steps: [mark_bit], marks: [Mark { version: first, edits_end: 0 }], newest: first }
}

internal fn Timeline.last_step(self) -> Size { @steps.size - 1 }

// Adds a step that made one edit.
internal inline fn Timeline.add_one(edit self, version: Version<K, V>, change: Edit) {
  if change.before == absent or change.after == absent or not version.is_next_after(@newest) {
    return @add(version, [change])
  }

  @steps.push(u64(Entry.new(change.key_number, change.after)))
  @newest = version
}

internal fn Timeline.add(edit self, version: Version<K, V>, edits: [Edit]) {
  for change in edits {
    if change.before != change.after { @edits.push(pack(change)) }
  }

  @steps.push(mark_bit + u64(@marks.size))
  @marks.push(Mark { version, edits_end: u32(@edits.size) })
  @newest = version
}

// A log holds at most 63 patches, so a mark is never far back.
internal fn Timeline.version(self, step: Int) -> Version<K, V> {
  var marked = step
  while @steps[marked] < mark_bit { marked -= 1 }
  @marks[Int(@steps[marked] - mark_bit)].version.after_patches(step - marked)
}

// Returns a step's edit, if there's such a step and it isn't stored in full.
internal inline fn Timeline.lone_edit(self, step: Int) -> Edit? {
  word = try @steps.get(step)
  if word >= mark_bit { return none }

  entry = Entry(word)
  Edit { key_number: entry.key_number(), before: entry.write() - 1, after: entry.write() }
}

// Returns where the edits of a step that's stored in full begin and end, for `edit_at`.
internal inline fn Timeline.edit_range(self, step: Int) -> (Int, Int) {
  mark = Int(@steps[step] - mark_bit)
  (@marks[mark - 1].edits_end, @marks[mark].edits_end)
}

internal inline fn Timeline.edit_at(self, at: Int) -> Edit { @edits[at].unpack() }
