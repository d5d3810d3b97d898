// Measures the heap that's held for values which are large by their type, and own no memory.
import hamt { Batch, Store }
import hamt/history { History }
import ./support/memory { bytes_left, measuring }

data Frame { number: Int = 0, registers: [u64; 511] = [0; 511], memory: [u8; 12_288] = [0; 12_288] }

const frame_bytes = 16 << 10

// A few keys may keep the room of one dropped value each.
const spared_frames = 16

// This covers all that a short run holds besides its values.
const other_bytes = 256 << 10

type Keying = one | three | own

fn Keying.key(self, n: Int) -> Int {
  match self {
    :one => 0
    :three => n % 3
    :own => n
  }
}

// `put` and `remove` add so many steps, and a cut drops so many 255ths of them.
type Move = put(Keying, u8) | remove(Keying, u8) | rewind(u8) | forget(u8)
type Moves = List<Move> where it.size <= 12

// `puts` says which steps put a value.
fn Move.make(self, edit run: History<Int, Frame>, edit puts: List<Bool>) {
  steps = run.last_step() - run.first_step()
  match self {
    :put(keying, count) => for n in 0..count {
      run.put(keying.key(n), Frame {})
      puts.push(true)
    }
    :remove(keying, count) => for n in 0..count {
      run.remove(keying.key(n))
      puts.push(false)
    }
    :rewind(share) => {
      run.rewind_to(run.last_step() - steps * share / 255)
      puts.truncate(run.last_step() + 1)
    }
    :forget(share) => run.forget_before(run.first_step() + steps * share / 255)
  }
}

test "a history holds at most three times the values of its kept steps" (moves: Moves) {
  measuring(() => {
    var run = History<Int, Frame>.with_id(hamt.hash_int, 0), puts: List<Bool> = [false]
    before = bytes_left()
    for move in moves {
      move.make(edit run, edit puts)
      kept = run.at(run.first_step()).size() + puts[run.first_step() + 1..].count(is_put => is_put)
      expect before - bytes_left() < (3 * kept + spared_frames) * frame_bytes + other_bytes
    }
  })
}

// How many values each key already has. At a power of two, the next one doubles their room.
type Kept = Int where 0 <= it <= 16

const key_count = 300

// Whatever else it does to the key, it ends by removing it.
fn use_as_scratch(edit batch: Batch<Int, Frame>, key: Int, are_puts: [Bool]) {
  for is_put in are_puts {
    if is_put { batch.put(key, Frame {}) } else { batch.remove(key) }
  }

  batch.remove(key)
}

// A long list of values may be left an eighth more room than it needs, and a few short ones more.
test "the values that batches put and remove don't add up, under old keys or new" (
  kept: Kept,
  are_puts: [Bool; 3],
  is_one_batch: Bool,
) {
  keys_per_batch = if is_one_batch { key_count } else { 1 }
  measuring(() => {
    var store = Store<Int, Frame>.with_id(hamt.hash_int, 0), version = store.empty()
    for n in 0..kept * key_count { version = store.put(version, n % key_count, Frame {}) }
    before = bytes_left()
    for first in 0..key_count by keys_per_batch {
      version = store.batch(
        version,
        (edit batch) => for key in first..first + keys_per_batch {
          use_as_scratch(edit batch, key, are_puts)
        },
      )
    }

    expect before - bytes_left() < (kept / 8 * key_count + 64) * frame_bytes + other_bytes
    expect store.entries(version).count() == 0
  })
}
