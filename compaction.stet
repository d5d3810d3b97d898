// Frees the nodes and keys that cuts have left behind, by replaying the kept steps in a new
// history.
//
// That begins with a put for each variable of the first step. Those take up the first positions of
// its timeline, and each stands for the step that really wrote the variable.

part of history

// Sizes here are rough. A step or an edit takes this much in the timeline, the index and the
// values.
const item_bytes = 16

// A variable of the first step takes this much, with its key and its nodes.
const variable_bytes = 200

// The step after a rewind can't add to the logs on its path, and stores those nodes whole.
const rewind_bytes = 1024

// Less waste than this is never worth a compaction.
const spare_bytes = 32 << 10
const spare_keys = 16

// What cuts have left behind since the last compaction.
data Waste {
  items: Int = 0,          // The steps and edits that have been dropped.
  rewound_bytes: Int = 0,  // How much of the store's growth was for steps that were then rewound.
  rewinds: Int = 0,
  // What still looked like waste just after that compaction, and so is no reason for another.
  excused_bytes: Int = 0,
}

// What the kept steps need, and what the history holds.
data Usage { variables: Int, items: Int, needed_bytes: Int, held_bytes: Int }

// How far the store has grown for the steps so far.
inline fn History.growth(self) -> Int { @store.rough_bytes() - @waste.rewound_bytes }

inline fn History.usage(self) -> Usage {
  since = @timeline.since(@position_of(@first_step()))
  Usage {
    variables: since.variables,
    items: since.items,
    needed_bytes: variable_bytes * since.variables
      + item_bytes * since.items
      + @growth()
      - since.growth,
    held_bytes: @store.rough_bytes()
      + item_bytes * (since.items + @waste.items)
      + rewind_bytes * @waste.rewinds,
  }
}

// A compaction takes time for what's kept, so it waits until about as much has been dropped.
fn History.compact_if_wasteful(edit self) {
  Usage { variables, items, needed_bytes, held_bytes } = @usage()
  is_due = held_bytes - @waste.excused_bytes > 2 * needed_bytes + spare_bytes
    // A key that a batch both puts and removes counts as its growth, though no step has it.
    or @store.key_count() > 2 * (variables + items) + spare_keys
    or (@store.is_half_full() and 4 * @waste.items >= variables + items)

  // A replay can't be undone, so it has to have room to spare.
  if not is_due or needed_bytes - item_bytes * items > hamt.max_node_bytes / 4 * 3 { return }

  @compact()
  after = @usage()
  @waste.excused_bytes = max(after.held_bytes - after.needed_bytes, 0)
}

fn History.compact(edit self) {
  first = @position_of(@first_step())
  variables = @store.edits_between(@store.empty(), @timeline.version(first))
  first_writes = variables.map(change => {
    @last_write(@first_step(), @store.key_at(change.key_number)) else panic("it has a value")
  })

  var next = History.of(@store.empty_twin())
  next.last_indexed = @last_indexed
  roots = next.replay(edit self, first, variables) catch Full {} {
    panic("the kept steps fit in a new store")
  }

  next.store.take_over(@store, roots)
  next.origin = @first_step() - variables.size
  next.first_writes = first_writes
  swap(edit next.names, edit @names)
  self = next
}

// Moves the values of `source` here, and returns the new root of each of its steps from `first` on.
fn History.replay(
  edit self,
  edit source: History<K, V>,
  first: Int,
  variables: [Edit],
) -> List<Node> fails Full {
  for change in variables { @replay_edit(edit source.store, change) }

  var roots = List<Node>()
  roots.reserve_exact(source.last_position() - first + 1)
  roots.push(@timeline.newest.root_node())
  for position in first + 1..source.last_position() + 1 {
    edits = source.timeline.edits_of(position)
    if edits is [change] {
      @replay_edit(edit source.store, change)
    } else {
      @replay_batch(edit source.store, edits)
    }

    roots.push(@timeline.newest.root_node())
  }

  roots
}

fn History.replay_edit(edit self, edit source: Store<K, V>, change: Edit) fails Full {
  if change.after == absent { return @remove(source.key_at(change.key_number)) }

  value = source.take_written(change)
  @put(source.key_at(change.key_number), value)
}

fn History.replay_batch(edit self, edit source: Store<K, V>, edits: [Edit]) fails Full {
  @record(
    (edit batch) => for change in edits {
      if change.after == absent {
        batch.remove(source.key_at(change.key_number))
      } else {
        value = source.take_written(change)
        batch.put(source.key_at(change.key_number), value)
      }
    }
  )
}
