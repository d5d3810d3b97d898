// A history of named numbers, a short one that many tests begin with, and a way to read its steps.
import hamt { Store, Version }
import hamt/history { History }
import ./hashings { hash_name }

pub type Run = History<Text, Int>

pub fn new_run(is_constant: Bool, id: u32 = 0) -> Run { Run.with_id(hash_name(_, is_constant), id) }

pub fn six_steps(is_constant: Bool, id: u32 = 0) -> Run {
  var run = new_run(is_constant, id)
  run.put("x", 1)
  run.put("y", 2)
  run.put("x", 1)
  run.record((edit batch) => {
    batch.put("z", 3)
    batch.remove("y")
  })

  run.put("z", 4)
  run.remove("x")
  run
}

// A version's variables in order, as in "x=1 y=2".
pub fn listing(store: Store<Text, Int>, version: Version<Text, Int>) -> Text {
  store.entries(version).map(((name, value)) => "{name}={value}").sorted().join(" ")
}
