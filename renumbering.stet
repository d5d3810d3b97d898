// The numbers that a compaction gives to the keys and values that it keeps.
//
// A key may be large, so a kept one only moves if it has to fill the place of one that's dropped.

import ./slots { Edit, absent }

// A key's new number is `absent` if it's dropped. Its values are numbered from 0 again.
data Renumbered { key_number: u32, oldest_write: u32 }

internal type Renumbering { by_key: List<Renumbered>, internal readonly key_count: Size }

// `oldest_writes` has the number of each key's oldest value, or `absent` to drop the key.
internal fn Renumbering.new(oldest_writes: [u32]) -> Renumbering {
  key_count = oldest_writes.count(write => write != absent)
  var by_key = List.filled_by(oldest_writes.size, key => Renumbered {
    key_number: if oldest_writes[key] == absent { absent } else { u32(key) },
    oldest_write: oldest_writes[key],
  })

  var gap = 0
  for edit key in by_key[key_count..] {
    if key.key_number == absent { continue }

    while oldest_writes[gap] != absent { gap += 1 }
    key.key_number = u32(gap)
    gap += 1
  }

  Renumbering { by_key, key_count }
}

internal fn Renumbering.of_key(self, key_number: u32) -> u32 { @by_key[key_number].key_number }

internal inline fn Renumbering.of_edit(self, change: Edit) -> Edit {
  Renumbered { key_number, oldest_write } = @by_key[change.key_number]
  Edit {
    key_number,
    before: if change.before == absent { absent } else { change.before - oldest_write },
    after: if change.after == absent { absent } else { change.after - oldest_write },
  }
}

// Takes a list with an item for each key, and leaves the kept keys' items at their new numbers.
internal fn Renumbering.rearrange<T: Owned>(self, edit items: List<T>) {
  claim items.size == @key_count

  for at in @key_count..items.size {
    key_number = @by_key[at].key_number
    if key_number != absent { items.swap(at, key_number) }
  }

  items.remove_range(@key_count, items.size)
}
