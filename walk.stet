// Visits every entry under a root. It reads nodes in groups, and fetches each group while the
// entries of the last one are in use, so that it seldom waits for memory.

import ./nodes { Nodes }
import ./slots { Entry, Node }

const group_size = 16
const lookahead = 24

// `entries` has the entries that have been read, of which those from `at` on are still to come.
// `pending` has the children that have been passed and not yet entered, and its end is the next
// group.
internal type Walk { entries: List<Entry> = [], at: Size = 0, pending: List<Node> }

internal fn Walk.new(root: Node) -> Walk { Walk { pending: [root] } }

// Calls `announce` with an entry that's soon to be returned.
internal inline fn Walk.next(edit self, nodes: Nodes, announce: fn(Entry)) -> Entry? {
  while @at + lookahead >= @entries.size and not @pending.is_empty() { @read_group(nodes) }
  if @entries.get(@at + lookahead) is some(soon) { announce(soon) }

  entry = try @entries.get(@at)
  @at += 1
  entry
}

fn Walk.read_group(edit self, nodes: Nodes) {
  start = max(@pending.size - group_size, 0)
  end = @pending.size
  for node in @pending[start..] { nodes.prefetch_base(node) }

  @entries.remove_range(0, @at)
  @at = 0
  for at in start..end { nodes.list_slots(@pending[at], edit @entries, edit @pending) }
  @pending.remove_range(start, end)
  for node in @pending.last_items(group_size) { nodes.prefetch(node) }
}
