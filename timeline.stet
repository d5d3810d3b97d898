// What each step of a history changed, and which version it led to.
//
// A step is known here by its position, which counts from 0. That's the step's number only until
// the first compaction, and History converts between the two.
//
// Most steps give a key its next value and add one patch to the root's log. Such a step is stored
// as just its new entry, and its version is worked out from the last step that was stored in full.

import ./hamt { PackedVersion, Version }
import ./slots { Edit, Entry, absent }

// A step that's stored in full. Its edits begin where those of the mark before it end.
data Mark<K, V> { version: PackedVersion<K, V>, edits_end: u32, growth: u32 = 0 }

// A mark notes how far the store had grown, in blocks of this many bytes.
const growth_block = 128

// In a history, a key's next write replaces its last one, so an edit needs only one of the two. The
// top bit of `key` says that the key was added, and the top bit of `write` that it was removed.
data PackedEdit { key: u32, write: u32 }

// A store's key numbers and writes are all below this.
const top_bit: u32 = 1 << 31
const mark_bit: u64 = 1 << 63

// Whether an edit is one that a history could have made.
internal spec fn can_pack(change: Edit) -> Bool {
  change.key_number < top_bit
    and if change.after == absent {
      change.before < top_bit
    } else {
      change.after < top_bit and (change.before == absent or change.before + 1 == change.after)
    }
}

internal spec fn real_edits(edits: [Edit]) -> [Edit] {
  edits.filter(change => change.before != change.after)
}

spec fn PackedEdit.stands_for(self, change: Edit) -> Bool {
  can_pack(change)
    and if change.after == absent {
      @key == change.key_number and @write == change.before + top_bit
    } else {
      @key == change.key_number + (if change.before == absent { top_bit } else { 0 })
        and @write == change.after
    }
}

fn pack(change: Edit) -> PackedEdit {
  claim if can_pack(change) { result.stands_for(change) }

  if change.after == absent {
    return PackedEdit { key: change.key_number, write: change.before + top_bit }
  }

  PackedEdit {
    key: change.key_number + top_bit * u32(change.before == absent),
    write: change.after,
  }
}

inline fn PackedEdit.unpack(self) -> Edit {
  claim every change: Edit {
    if @stands_for(change) { result == change }
  }

  if @write >= top_bit { return Entry.new(@key, @write - top_bit).removal() }
  if @key >= top_bit { return Entry.new(@key - top_bit, @write).insertion() }
  Edit { key_number: @key, before: @write - 1, after: @write }
}

// Each of `steps` is an Entry, or else `mark_bit` plus the number of its mark.
internal type Timeline<K, V> {
  steps: List<u64>,
  marks: List<Mark<K, V>>,
  edits: List<PackedEdit> = [],
  internal readonly newest: Version<K, V>,
  internal readonly versions: ProofOnly<List<Version<K, V>>>,  // Each step's, as it was given.
  internal readonly changes: ProofOnly<List<List<Edit>>>,
} where steps.size > 0

// What's stored for each step stands for its version and its changes.
internal spec fn Timeline.is_valid(self) -> Bool {
  @versions.size == @changes.size == @steps.size
    and @newest == @versions[@steps.size - 1]
    and @marks.last() is some(last)
    and last.edits_end == @edits.size
    and (every version in @versions { version.can_pack(@newest) })
    and every position in 0..@steps.size { @stores(position) }
}

spec fn Timeline.stores(self, position: Int) -> Bool {
  word = @steps.get(position) else return false
  version = @versions.get(position) else return false
  changes = @changes.get(position) else return false
  if word < mark_bit {
    entry = Entry(word)
    return @versions.get(position - 1) is some(earlier)
      and version.is_patched(earlier, 1)
      and changes is [change]
      and change.key_number == entry.key_number()
      and change.before + 1 == change.after == entry.write()
  }

  mark = @marks.get(word - mark_bit) else return false
  start = @marks.get(word - mark_bit - 1)?.edits_end else 0
  mark.version.unpack(@newest) == version
    and mark.edits_end == start + changes.size
    and @has_edits(start, changes)
}

internal spec fn Timeline.has_edits(self, start: Int, changes: [Edit]) -> Bool {
  every at, change in changes {
    @edits.get(start + at) is some(packed) and packed.stands_for(change)
  }
}

// This is `earlier` with one more step.
internal spec fn Timeline.has_added(
  self,
  earlier: Timeline<K, V>,
  version: Version<K, V>,
  changes: [Edit],
) -> Bool {
  @is_valid()
    and @versions == earlier.versions + [version]
    and @changes == earlier.changes + [changes]
}

internal fn Timeline.new(first: Version<K, V>) -> Timeline<K, V> {
  claim if first.is_plain() {
    result.is_valid() and result.versions == [first] and result.changes == [[]]
  }

  Timeline {
    steps: [mark_bit],
    marks: [Mark { version: first.pack(), edits_end: 0 }],
    newest: first,
    versions: proof_only([first]),
    changes: proof_only([[]]),
  }
}

internal fn Timeline.last_position(self) -> Size { @steps.size - 1 }

// Adds a step that made one edit.
internal inline fn Timeline.add_one(edit self, version: Version<K, V>, change: Edit, growth: Int) {
  claim if (old self).is_valid()
      and can_pack(change)
      and version.can_pack(old @newest)
      and (change.before == absent or change.after == absent or version.is_like(old @newest)) {
    @has_added(old self, version, [change])
  }

  if change.before == absent or change.after == absent or not version.is_next_after(@newest) {
    return @add(version, [change], growth)
  }

  @steps.push(u64(Entry.new(change.key_number, change.after)))
  @newest = version
  (@versions, @changes) = (proof_only(@versions + [version]), proof_only(@changes + [[change]]))
}

internal fn Timeline.add(edit self, version: Version<K, V>, edits: [Edit], growth: Int) {
  spec is_fair = (old self).is_valid()
    and version.can_pack(old @newest)
    and every change in edits { change.before == change.after or can_pack(change) }
  claim if is_fair { @has_added(old self, version, real_edits(edits)) }

  for done, change in edits {
    invariant (old @edits).is_prefix_of(@edits)
      and @edits.size == old @edits.size + real_edits(edits[..done]).size
    invariant if is_fair { @has_edits(old @edits.size, real_edits(edits[..done])) }

    if change.before != change.after { @edits.push(pack(change)) }
  }

  @steps.push(mark_bit + u64(@marks.size))
  @marks.push(Mark {
    version: version.pack(),
    edits_end: u32(@edits.size),
    growth: u32(growth / growth_block),
  })

  @newest = version
  (@versions, @changes) =
    (proof_only(@versions + [version]), proof_only(@changes + [real_edits(edits)]))
}

internal fn Timeline.drop_last(edit self) {
  last = @last_position()
  is_marked = @steps[last] >= mark_bit
  @newest = if is_marked { @version(last - 1) } else { @newest.after_patches(-1) }
  if is_marked {
    @edits.truncate(@edit_range(last).0)
    @marks.pop()
  }

  @steps.truncate(last)
  (@versions, @changes) =
    (proof_only(@versions.first_items(last)), proof_only(@changes.first_items(last)))
}

internal fn Timeline.version(self, position: Int) -> Version<K, V> {
  claim if @is_valid() { @versions.get(position) == result }

  (mark, distance) = @mark_before(position)
  mark.version.unpack(@newest).after_patches(distance)
}

// What the step at a position had, and the count of all the steps and edits that have come after
// it.
internal data Since { variables: Int, growth: Int, items: Int }

internal inline fn Timeline.since(self, position: Int) -> Since {
  (mark, distance) = @mark_before(position)
  steps = @last_position() - position
  marks = @marks.size - 1 - Int(@steps[position - distance] - mark_bit)
  Since {
    variables: mark.version.unpack(@newest).size(),
    growth: growth_block * mark.growth,
    items: steps + (steps - marks) + (@edits.size - mark.edits_end),
  }
}

// Returns the last mark up to a position, and how many steps back it is. A log holds at most 63
// patches, so that's never far.
inline fn Timeline.mark_before(self, position: Int) -> (Mark<K, V>, Int) {
  claim if @is_valid() {
    @versions.get(position) is some(version)
      and version.is_patched(result.0.version.unpack(@newest), result.1)
  }

  var marked = position
  while @steps[marked] < mark_bit {
    invariant if @is_valid() and 0 <= marked <= position < @steps.size {
      @versions[position].is_patched(@versions[marked], position - marked)
    }

    marked -= 1
  }

  (@marks[Int(@steps[marked] - mark_bit)], position - marked)
}

// Returns a step's edit, if there's such a step and it isn't stored in full.
internal inline fn Timeline.lone_edit(self, position: Int) -> Edit? {
  claim if @is_valid() and result is some(change) {
    @changes.get(position) is some(changes) and changes == [change]
  }

  word = try @steps.get(position)
  if word >= mark_bit { return none }

  entry = Entry(word)
  Edit { key_number: entry.key_number(), before: entry.write() - 1, after: entry.write() }
}

// Returns where the edits of a step that's stored in full begin and end, for `edit_at`.
internal inline fn Timeline.edit_range(self, position: Int) -> (Int, Int) {
  claim if @is_valid() {
    @changes.get(position) is some(changes)
      and result.1 == result.0 + changes.size
      and @has_edits(result.0, changes)
  }

  mark = Int(@steps[position] - mark_bit)
  (@marks[mark - 1].edits_end, @marks[mark].edits_end)
}

internal inline fn Timeline.edit_at(self, at: Int) -> Edit { @edits[at].unpack() }

internal fn Timeline.edits_of(self, position: Int) -> List<Edit> {
  if @lone_edit(position) is some(change) { return [change] }

  (first, last) = @edit_range(position)
  List.filled_by(last - first, index => @edit_at(first + index))
}
