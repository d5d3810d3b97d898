import ./hamt

test "a debugger can look at any step, and go back to a write" {
  var run = History<Text, Int>.new(hamt.hash_text)
  run.put("total", 0)
  run.record((edit call) => {
    call.put("a", 3)
    call.put("b", 4)
  })

  run.put("total", 7)
  run.remove("a")

  expect run.last_step() == 4 and run.at(0).size() == 0
  expect run.get(2, "total") == 0 and run.get(4, "total") == 7
  expect run.changes(4, 3) == [:added("a", 3)]
  expect run.changes(2, 3) == [:changed("total", 0, 7)]
  expect run.last_write(4, "b") == 2 and run.last_write(4, "a") is none
}

type Name = x | y | z
type Step = put(Name, Bool) | remove(Name) | put_all(List<(Name, Bool)>) | crash(Name)

data Crashed {}

// Two of the three names collide.
fn hash_name(name: Name) -> u32 { u32(Int(name) / 2) }

data Write { value: Bool, step: Int }

test "a history agrees with tables that note each value's step" (steps: List<Step>) {
  var run = History<Name, Bool>.new(hash_name), current = Map<Name, Write>()
  var tables: List<Map<Name, Write>> = [current]
  for step in steps {
    match step {
      :put(name, value) => {
        run.put(name, value)
        current[name] = Write { value, step: tables.size }
      }
      :remove(name) => {
        run.remove(name)
        _ = current.swap_remove(name)
      }
      :put_all(pairs) => {
        run.record((edit batch) => for (name, value) in pairs { batch.put(name, value) })
        for (name, value) in pairs { current[name] = Write { value, step: tables.size } }
      }
      :crash(name) => {
        expect run.record((edit batch) => {
          batch.put(name, true)
          fail Crashed {}
        }) fails Crashed {}

        continue
      }
    }

    tables.push(current)
  }

  expect run.last_step() == tables.size - 1
  for step, table in tables {
    for name in Name.all {
      expect run.get(step, name) == table.get(name)?.value
      expect run.last_write(step, name) == table.get(name)?.step
    }
  }
}
