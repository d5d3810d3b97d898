// Measures the heap that a history holds after its cuts, for its steps, keys, names and values.
import hamt
import hamt/history { History }
import ./support/memory { Allowance, bytes_held, bytes_left, measuring }
import ./support/pages { Frame, frame_bytes, other_bytes }

type Run = History<Int, Text>

fn new_run() -> Run { Run.with_id(hamt.hash_int, 0) }

fn put_small(edit run: Run) {
  for n in 0..5000 { run.put(n % 100, "") }
}

fn put_large(edit run: Run) {
  for _ in 0..20 { run.put(0, "x".repeat(1 << 20)) }
}

test "a few large values are freed by the cut that drops them, however many small ones are kept" {
  needed = bytes_held(new_run, (edit run) => put_small(edit run))
  expect bytes_held(new_run, (edit run) => {
    put_large(edit run)
    put_small(edit run)
    put_large(edit run)
    run.forget_before(21)
    run.rewind_to(5020)
  }) < 2 * needed
}

// With `new_keys`, each step removes the key that the last one put. With `passing_keys`, each puts
// and removes 20 of its own.
type Load = busy | spread | new_keys | passing_keys | no_edits

fn Load.add_step(self, edit run: Run, n: Int) {
  match self {
    :busy => run.put(n % 3, "")
    :spread => run.put(n % 500, "")
    :new_keys => run.record((edit batch) => {
      batch.put(n, "")
      batch.remove(n - 1)
    })
    :passing_keys => run.record(
      (edit batch) => for key in 20 * n..20 * (n + 1) {
        batch.put(key, "")
        batch.remove(key)
      }
    )
    :no_edits => run.remove(-1)
  }
}

test "a window of steps takes about as much memory, however far it has moved" {
  load = each(Load.all)
  held = bytes_held(
    new_run,
    (edit run) => for n in 0..40_000 {
      load.add_step(edit run, n)
      run.forget_before(run.last_step() - 500)
    },
  )

  expect Allowance.after_cuts.covers(
    held,
    bytes_held(new_run, (edit run) => for n in 0..500 { load.add_step(edit run, n) }),
  )
}

test "steps that are rewound over and over don't add up" {
  (load, count) = (each(Load.all), each(1, 20_000))
  held = bytes_held(
    new_run,
    (edit run) => for n in 0..20_500 {
      load.add_step(edit run, n)
      if run.last_step() == 500 + count { run.rewind_to(500) }
    },
  )

  expect Allowance.after_cuts.covers(
    held,
    bytes_held(new_run, (edit run) => for n in 0..500 { load.add_step(edit run, n) }),
  )
}

test "the rewinds that came between forgotten steps leave nothing behind" {
  held = bytes_held(new_run, (edit run) => {
    for n in 1..=40_000 {
      for _ in 0..2 { run.remove(0) }
      run.rewind_to(n)
    }

    run.forget_before(40_000)
  })

  expect Allowance.after_cuts.covers(held, 0)
}

test "one large step is freed, though many small ones are kept" {
  held = bytes_held(new_run, (edit run) => {
    run.record((edit batch) => for key in 0..20_000 { batch.put(key, "") })
    run.record((edit batch) => for key in 0..20_000 { batch.remove(key) })
    put_small(edit run)
    run.forget_before(2)
  })

  expect Allowance.after_cuts.covers(held, bytes_held(new_run, (edit run) => put_small(edit run)))
}

// Step 0 and the last step are the ones that the tests cut off.
fn name_middle(edit run: Run, count: Int) {
  for _ in 0..2 { run.put(0, "") }
  for n in 0..count { _ = run.name_step(1, "kept {n}") }
}

test "a dropped step's names are freed with their room, whether or not others are kept" {
  (kept, step, (count, size)) = (each(0, 100), each(0, 2), each((50_000, 1), (2, 1 << 20)))
  held = bytes_held(new_run, (edit run) => {
    name_middle(edit run, kept)
    for n in 0..count { _ = run.name_step(step, "{n}".repeat(size)) }
    run.forget_before(1)
    run.rewind_to(1)
  })

  expect Allowance.after_cuts.covers(
    held,
    bytes_held(new_run, (edit run) => name_middle(edit run, kept)),
  )
}

fn put_named(edit run: Run, n: Int) {
  run.put(n % 3, "")
  _ = run.name_step(run.last_step(), "request {n}")
}

test "named steps give their memory back when they're cut one at a time" {
  is_rewind = each(false, true)
  held = bytes_held(new_run, (edit run) => {
    for n in 0..40_000 { put_named(edit run, n) }
    for _ in 500..40_000 {
      if is_rewind {
        run.rewind_to(run.last_step() - 1)
      } else {
        run.forget_before(run.first_step() + 1)
      }
    }
  })

  expect Allowance.after_cuts.covers(
    held,
    bytes_held(new_run, (edit run) => for n in 0..500 { put_named(edit run, n) }),
  )
}

// A few keys may keep the room of one dropped value each.
const loose_frames = 16

type Keying = one | three | own

fn Keying.key(self, n: Int) -> Int {
  match self {
    :one => 0
    :three => n % 3
    :own => n
  }
}

// `put` and `remove` add so many steps, and a cut drops so many 255ths of them.
type Move = put(Keying, u8) | remove(Keying, u8) | rewind(u8) | forget(u8)
type Moves = List<Move> where it.size <= 12

// `puts` says which steps put a value.
fn Move.make(self, edit run: History<Int, Frame>, edit puts: List<Bool>) {
  steps = run.last_step() - run.first_step()
  match self {
    :put(keying, count) => for n in 0..count {
      run.put(keying.key(n), Frame {})
      puts.push(true)
    }
    :remove(keying, count) => for n in 0..count {
      run.remove(keying.key(n))
      puts.push(false)
    }
    :rewind(share) => {
      run.rewind_to(run.last_step() - steps * share / 255)
      puts.truncate(run.last_step() + 1)
    }
    :forget(share) => run.forget_before(run.first_step() + steps * share / 255)
  }
}

test "a history holds at most three times the values of its kept steps" (moves: Moves) {
  measuring(() => {
    var run = History<Int, Frame>.with_id(hamt.hash_int, 0), puts: List<Bool> = [false]
    before = bytes_left()
    for move in moves {
      move.make(edit run, edit puts)
      kept = run.at(run.first_step()).size() + puts[run.first_step() + 1..].count(is_put => is_put)
      expect before - bytes_left() < (3 * kept + loose_frames) * frame_bytes + other_bytes
    }
  })
}
