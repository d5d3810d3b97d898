// Visits every entry under a root. It reads nodes in groups, and fetches each group while the
// entries of the last one are in use, so that it seldom waits for memory.

import ./nodes { Nodes }
import ./slots { Entry, Node }

const group_size = 16

// `entries` has the last group's entries, of which those from `at` on are still to come. `pending`
// has the children that have been passed and not yet entered, and its end is the next group.
internal type Walk { entries: List<Entry> = [], at: Size = 0, pending: List<Node> }

internal fn Walk.new(root: Node) -> Walk { Walk { pending: [root] } }

// Calls `announce` with each entry some time before it's returned.
internal inline fn Walk.next(edit self, nodes: Nodes, announce: fn(Entry)) -> Entry? {
  while @at >= @entries.size {
    if @pending.is_empty() { return none }
    @read_group(nodes)
    for entry in @entries { announce(entry) }
  }

  @at += 1
  @entries[@at - 1]
}

fn Walk.read_group(edit self, nodes: Nodes) {
  start = max(@pending.size - group_size, 0)
  end = @pending.size
  for node in @pending[start..] { nodes.prefetch_base(node) }

  @entries.clear()
  @at = 0
  for at in start..end { nodes.list_slots(@pending[at], edit @entries, edit @pending) }
  @pending.remove_range(start, end)
  for node in @pending.last_items(group_size) { nodes.prefetch(node) }
}
