// Frees the nodes and keys that cuts have left behind, by replaying the kept steps in a new
// history.
//
// That begins with a put for each variable of the first step. Those take up the first positions of
// its timeline, and each stands for the step that really wrote the variable.

part of history

fn History.compact(edit self) {
  first = @position_of(@first_step())
  variables = @store.edits_between(@store.empty(), @timeline.version(first))
  first_writes = variables.map(change => {
    @last_write(@first_step(), @store.key_at(change.key_number)) else panic("it has a value")
  })

  var next = History.of(@store.empty_twin())
  next.last_indexed = @last_indexed
  roots = next.replay(edit self, first, variables) catch Full {} {
    panic("the kept steps fit in a new store")
  }

  next.store.take_over(@store, roots)
  next.origin = @first_step() - variables.size
  next.first_writes = first_writes
  self = next
}

// Moves the values of `source` here, and returns the new root of each of its steps from `first` on.
fn History.replay(
  edit self,
  edit source: History<K, V>,
  first: Int,
  variables: [Edit],
) -> List<Node> fails Full {
  for change in variables { @replay_edit(edit source.store, change) }

  var roots = List<Node>()
  roots.reserve_exact(source.last_position() - first + 1)
  roots.push(@timeline.newest.root_node())
  for position in first + 1..source.last_position() + 1 {
    edits = source.timeline.edits_of(position)
    if edits is [change] {
      @replay_edit(edit source.store, change)
    } else {
      @replay_batch(edit source.store, edits)
    }

    roots.push(@timeline.newest.root_node())
  }

  roots
}

fn History.replay_edit(edit self, edit source: Store<K, V>, change: Edit) fails Full {
  if change.after == absent { return @remove(source.key_at(change.key_number)) }

  value = source.take_written(change)
  @put(source.key_at(change.key_number), value)
}

fn History.replay_batch(edit self, edit source: Store<K, V>, edits: [Edit]) fails Full {
  @record(
    (edit batch) => for change in edits {
      if change.after == absent {
        batch.remove(source.key_at(change.key_number))
      } else {
        value = source.take_written(change)
        batch.put(source.key_at(change.key_number), value)
      }
    }
  )
}
