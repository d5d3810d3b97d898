// A history's timeline and its index of writes, which gain and lose each step together. Both know a
// step by its position.

import ./hamt { Version }
import ./slots { Edit }
import ./timeline { Timeline }
import ./write_index { WriteIndex }

internal type Journal<K, V> {
  internal readonly timeline: Timeline<K, V>,
  internal readonly index: WriteIndex,
  // Later positions aren't in the index, and are searched in the trie. Only tests lower this.
  internal last_indexed: u32 = u32.max_value(),
}

internal fn Journal.new(first: Version<K, V>) -> Journal<K, V> {
  Journal { timeline: Timeline.new(first), index: WriteIndex.new() }
}

// Drops every step, and returns their timeline.
internal fn Journal.start_again(edit self, first: Version<K, V>) -> Timeline<K, V> {
  @index = WriteIndex.new()
  replace(edit @timeline, Timeline.new(first))
}

internal inline fn Journal.newest(self) -> Version<K, V> { @timeline.newest }

internal inline fn Journal.can_index(self, position: Int) -> Bool { position <= @last_indexed }

// The last position that's in the index.
internal fn Journal.index_end(self) -> u32 { u32(min(@timeline.last_position(), @last_indexed)) }

// A lone edit has to have changed something, and can usually be stored in less room than a list.
internal type StepEdits = lone(Edit) | listed([Edit])

// Every step is added here, whether it's new or replayed.
internal inline fn Journal.add_step(
  edit self,
  version: Version<K, V>,
  edits: StepEdits,
  growth: Int,
) {
  match edits {
    :lone(change) => @timeline.add_one(version, change, growth)
    :listed(changes) => @timeline.add(version, changes, growth)
  }

  position = @timeline.last_position()
  if not @can_index(position) { return }

  match edits {
    :lone(change) => @index.add(u32(position), change)
    :listed(changes) => @index.add_all(u32(position), changes)
  }
}

// Returns the edits of the step that it drops.
internal inline fn Journal.drop_last_step(edit self) -> List<Edit> {
  position = @timeline.last_position()
  edits = @timeline.edits_of(position)
  if @can_index(position) { @index.remove_all(edits) }
  @timeline.drop_last()
  edits
}
