// What each step of a history changed, and which version it led to.
//
// Most steps give a key its next value and add one patch to the root's log. Such a step is stored
// as just its new entry, and its version is worked out from the last step that was stored in full.

import ./hamt { Version }
import ./slots { Edit, Entry, absent }

// A step that's stored in full. Its edits begin where those of the mark before it end.
data Mark<K, V> { version: Version<K, V>, edits_end: u32 }

// If a step's key number is `absent`, then its write is the number of its mark.
internal type Timeline<K, V> {
  steps: List<Entry>,
  marks: List<Mark<K, V>>,
  edits: List<Edit> = [],
  internal readonly newest: Version<K, V>,
} where steps.size > 0

internal fn Timeline.new(first: Version<K, V>) -> Timeline<K, V> {
  Timeline {
    steps: [Entry.new(absent, 0)],
    marks: [Mark { version: first, edits_end: 0 }],
    newest: first,
  }
}

internal fn Timeline.last_step(self) -> Size { @steps.size - 1 }

// Adds a step that made one edit.
internal inline fn Timeline.add_one(edit self, version: Version<K, V>, change: Edit) {
  if change.before == absent or change.after == absent or not version.is_next_after(@newest) {
    return @add(version, [change])
  }

  @steps.push(Entry.new(change.key_number, change.after))
  @newest = version
}

internal fn Timeline.add(edit self, version: Version<K, V>, edits: [Edit]) {
  for change in edits {
    if change.before != change.after { @edits.push(change) }
  }

  @steps.push(Entry.new(absent, u32(@marks.size)))
  @marks.push(Mark { version, edits_end: u32(@edits.size) })
  @newest = version
}

// A log holds at most 63 patches, so a mark is never far back.
internal fn Timeline.version(self, step: Int) -> Version<K, V> {
  var marked = step
  while @steps[marked].key_number() != absent { marked -= 1 }
  @marks[@steps[marked].write()].version.after_patches(step - marked)
}

// Returns a step's edit, if there's such a step and it isn't stored in full.
internal inline fn Timeline.lone_edit(self, step: Int) -> Edit? {
  entry = try @steps.get(step)
  if entry.key_number() == absent { return none }
  Edit { key_number: entry.key_number(), before: entry.write() - 1, after: entry.write() }
}

// Calls `use` with the edits that lead to a step from the one before it.
internal inline fn Timeline.with_edits<K, V, R: Owned>(self, step: Int, use: fn([Edit]) -> R) -> R {
  require step > 0

  if @lone_edit(step) is some(change) { return use([change]) }

  mark = @steps[step].write()
  use(@edits[@marks[mark - 1].edits_end..@marks[mark].edits_end])
}
