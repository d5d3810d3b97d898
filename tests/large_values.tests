// Measures the heap that's held for values which are large by their type, and own no memory.
import hamt
import runtime
import tasks
import hamt/history { History }

data Frame { number: Int = 0, registers: [u64; 511] = [0; 511], memory: [u8; 12_288] = [0; 12_288] }

const frame_bytes = 16 << 10

// This covers all that a short run holds besides its values.
const other_bytes = 256 << 10

fn bytes_left() -> Int {
  runtime.read(:memory_left) else panic("this task has a memory limit")
}

type Keying = one | three | own

fn Keying.key(self, n: Int) -> Int {
  match self {
    :one => 0
    :three => n % 3
    :own => n
  }
}

// `put` and `remove` add so many steps, and a cut drops so many 255ths of them.
type Move = put(Keying, u8) | remove(Keying, u8) | rewind(u8) | forget(u8)
type Moves = List<Move> where it.size <= 12

// `puts` says which steps put a value.
fn Move.make(self, edit run: History<Int, Frame>, edit puts: List<Bool>) {
  steps = run.last_step() - run.first_step()
  match self {
    :put(keying, count) => for n in 0..count {
      run.put(keying.key(n), Frame {})
      puts.push(true)
    }
    :remove(keying, count) => for n in 0..count {
      run.remove(keying.key(n))
      puts.push(false)
    }
    :rewind(share) => {
      run.rewind_to(run.last_step() - steps * share / 255)
      puts.truncate(run.last_step() + 1)
    }
    :forget(share) => run.forget_before(run.first_step() + steps * share / 255)
  }
}

test "a history holds at most three times the values of its kept steps" (moves: Moves) {
  tasks.isolated(limits: tasks.Limits { memory: 1 << 30 }, () => {
    var run = History<Int, Frame>.with_id(hamt.hash_int, 0), puts: List<Bool> = [false]
    before = bytes_left()
    for move in moves {
      move.make(edit run, edit puts)
      kept = run.at(run.first_step()).size() + puts[run.first_step() + 1..].count(is_put => is_put)
      expect before - bytes_left() < 3 * kept * frame_bytes + other_bytes
    }
  })
}
