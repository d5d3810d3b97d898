// Frees the nodes and keys that cuts have left behind, by replaying the kept steps in a new trie,
// timeline and index. Those know keys and values only by their numbers, so a kept one is never
// hashed or copied, and is only moved if about as much has been dropped.
//
// The replay begins with a put for each variable of the first step. Those take up the first
// positions of the timeline, and each stands for the step that really wrote the variable.

part of history

// Sizes here are rough. A step or an edit takes this much in the timeline, the index and the
// values.
const item_bytes = 16

// A variable of the first step takes this much, with its key and its nodes.
const variable_bytes = 200

// The step after a rewind can't add to the logs on its path, and stores those nodes whole.
const rewind_bytes = 1024

// Less waste than this is never worth a compaction.
const negligible_bytes = 32 << 10
const negligible_keys = 16

// A history that's filling up replays at most this many variables, steps and edits for each step or
// edit that it has dropped. That keeps a cut's time in proportion to what it drops. It's well above
// 1 so that dropping half of the steps is enough, even if the kept ones are somewhat larger.
const max_replayed_per_dropped = 4

// What cuts have left behind since the last compaction.
data Waste {
  items: Int = 0,          // The steps and edits that have been dropped.
  rewound_bytes: Int = 0,  // How much of the store's growth was for steps that were then rewound.
  rewinds: Int = 0,
  // What still looked like waste just after that compaction, and so is no reason for another.
  excused_bytes: Int = 0,
}

// What the kept steps need, and what the history holds.
data Usage { variables: Int, items: Int, needed_bytes: Int, held_bytes: Int }

// How far the store has grown for the steps so far.
inline fn History.growth(self) -> Int { @store.rough_bytes() - @waste.rewound_bytes }

inline fn History.usage(self) -> Usage {
  since = @journal.timeline.since(@position_of(@first_step()))
  Usage {
    variables: since.variables,
    items: since.items,
    needed_bytes: variable_bytes * since.variables
      + item_bytes * since.items
      + @growth()
      - since.growth,
    held_bytes: @store.rough_bytes()
      + item_bytes * (since.items + @waste.items)
      + rewind_bytes * @waste.rewinds,
  }
}

// Each variable, step and edit that's kept has to be replayed.
inline fn Usage.replay_count(self) -> Int { @variables + @items }

// What the kept steps' nodes and keys need.
inline fn Usage.store_bytes(self) -> Int { @needed_bytes - item_bytes * @items }

// A compaction takes time for what's kept, so these two wait until about as much has been dropped.
inline fn History.wastes_bytes(self, usage: Usage) -> Bool {
  is_mostly_unused(usage.needed_bytes, usage.held_bytes - @waste.excused_bytes, negligible_bytes)
}

// A key that a batch both puts and removes counts as that step's growth, though no step has it. So
// the bytes don't show such keys as waste.
inline fn History.wastes_keys(self, usage: Usage) -> Bool {
  is_mostly_unused(usage.replay_count(), @store.stored_key_count(), negligible_keys)
}

// Waste counts toward the store's limits. A history that needs over half of them would be full
// before most of it was waste, and would stay full. So one that's filling up doesn't wait as long.
inline fn History.needs_room(self, usage: Usage) -> Bool {
  @store.is_half_full() and usage.replay_count() <= max_replayed_per_dropped * @waste.items
}

fn History.compact_if_wasteful(edit self) {
  usage = @usage()
  if not (@wastes_bytes(usage) or @wastes_keys(usage) or @needs_room(usage)) { return }
  if not hamt.can_replay(usage.store_bytes()) { return }

  @compact()
  after = @usage()
  @waste.excused_bytes = max(after.held_bytes - after.needed_bytes, 0)
}

fn History.compact(edit self) {
  first = @position_of(@first_step())
  variables = @store.edits_between(@store.empty(), @journal.timeline.version(first))
  @first_put_steps = variables.map(change => {
    @step_of(@last_write_at(first, change.key_number) else panic("it has a value"))
  })

  numbers = @store.start_replay()
  earlier = @journal.start_again(@store.empty())
  (@origin, @waste) = (@first_step() - variables.size, Waste {})

  var keys_to_come = @store.stored_key_count(), roots = List<Node>()
  for change in variables { @replay([numbers.of_edit(change)], edit keys_to_come) }

  roots.reserve_exact(earlier.last_position() - first + 1)
  roots.push(@journal.newest().root_node())
  for position in first + 1..=earlier.last_position() {
    var edits = earlier.edits_of(position)
    for edit change in edits { change = numbers.of_edit(change) }
    @replay(edits, edit keys_to_come)
    roots.push(@journal.newest().root_node())
  }

  @store.finish_replay(roots)
}

// The store already has every key, but each counts as the growth of the step that first writes it.
fn History.replay(edit self, edits: [Edit], edit keys_to_come: Size) {
  version = @store.replay(@journal.newest(), edits)
  keys_to_come -= edits.count(change => change.after == 0)
  growth = @growth() - hamt.key_bytes * keys_to_come
  @journal.add_step(version, if edits is [change] { :lone(change) } else { :listed(edits) }, growth)
}
