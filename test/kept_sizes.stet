// Times each way of cutting beside each way of being large, and fails if what's kept slows it down.
// No step that's cut touches a large key or value.
import hamt/history { History }
import ./support/checks { check, check_about_as_quick, cpu_micros }
import ./support/hashings { Hashing, hash_by }

const kept_count = 40
const round_count = 300_000

type Cut = rewind | forget | both

// With `new_keys`, each step puts a key that's never been used, and removes the one before it.
type Load = no_edits | one_key | new_keys

// A key is known by its number, which comes first so that different ones are quick to tell apart.
data Padded<Padding: Key + Copy + Owned> { number: Int, padding: Padding }

fn hash_padded<Padding: Key + Copy + Owned>(key: Padded<Padding>, hashing: Hashing) -> u32 {
  hash_by(key.number, hashing)
}

// The kept keys have `padding` and `value`, and any others have `blank`.
fn time_cuts<Padding: Key + Copy + Owned, V: Copy + Owned>(
  cut: Cut,
  hashing: Hashing,
  load: Load,
  padding: Padding,
  blank: Padding,
  value: V,
) -> Int {
  var run = History<Padded<Padding>, V>.with_id(hash_padded(_, hashing), 1)
  run.put(Padded { number: 0, padding: blank }, value)  // Keys come and go before them too.
  for n in 0..kept_count { run.put(Padded { number: -1 - n, padding }, value) }
  start = cpu_micros()
  for n in 1..=round_count {
    run.record((edit batch) => match load {
      :no_edits => {}
      :one_key => batch.put(Padded { number: 0, padding: blank }, value)
      :new_keys => {
        batch.put(Padded { number: n, padding: blank }, value)
        batch.remove(Padded { number: n - 1, padding: blank })
      }
    })

    if cut is :rewind or (cut is :both and n % 3 == 0) { run.rewind_to(run.last_step() - 1) }
    if cut is not :rewind { run.forget_before(run.last_step() - 10) }
  }

  micros = cpu_micros() - start
  for n in 0..kept_count {
    key = Padded { number: -1 - n, padding }
    check(run.last_write(run.last_step(), key) == n + 2, "a kept key")
  }

  micros
}

fn main() {
  (long, short) = ("x".repeat(200_000), "x".repeat(1))
  (large, small): ([u8; 65_536], [u8; 1]) = ([1; 65_536], [1])
  for cut in Cut.all {
    check_about_as_quick(
      "{cut} beside values of a fixed size",
      time_cuts(cut, :mixed, :no_edits, 0, 0, large),
      time_cuts(cut, :mixed, :no_edits, 0, 0, small),
    )

    for hashing in [Hashing.mixed, :seven_values, :constant] {
      check_about_as_quick(
        "{cut} beside keys of a fixed size, with {hashing} hashes",
        time_cuts(cut, hashing, :no_edits, large, large, 0),
        time_cuts(cut, hashing, :no_edits, small, small, 0),
      )

      for load in Load.all {
        check_about_as_quick(
          "{cut} beside long keys, with {hashing} hashes and {load}",
          time_cuts(cut, hashing, load, long, short, 0),
          time_cuts(cut, hashing, load, short, short, 0),
        )
      }
    }
  }
}
