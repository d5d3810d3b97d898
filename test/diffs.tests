// Makes diffs with odd comparisons, and applies changes that no diff would give.
import hamt { Store, Version }
import ./support/hashings { hash_name }
import ./support/runs { listing }

fn new_store(is_constant: Bool) -> Store<Text, Int> {
  Store<Text, Int>.with_id(hash_name(_, is_constant), 0)
}

fn with_both(
  edit store: Store<Text, Int>,
  first: (Text, Int),
  second: (Text, Int),
) -> Version<Text, Int> {
  store.put(store.put(store.empty(), first.0, first.1), second.0, second.1)
}

test "changes are applied whatever they say that a key had before" {
  var store = new_store(each(false, true))
  first = with_both(edit store, ("x", 5), ("z", 9))
  patched =
    store.apply(first, [:changed("x", 1, 2), :removed("y", 7), :added("z", 3), :changed("w", 0, 4)])

  expect patched.size() == 3 and listing(store, patched) == "w=4 x=2 z=3"
  expect first.size() == 2 and listing(store, first) == "x=5 z=9"
}

test "several changes to one key are applied in order" {
  var store = new_store(each(false, true))
  patched = store.apply(store.empty(), [
    :added("a", 1),
    :removed("a", 1),
    :added("a", 2),
    :added("b", 3),
    :removed("b", 0),
  ])

  expect patched.size() == 1 and listing(store, patched) == "a=2"
  expect store.diff(store.empty(), patched) == [:added("a", 2)]
}

test "a comparison decides only for the keys that were written again" {
  var store = new_store(each(false, true))
  first = with_both(edit store, ("x", 1), ("y", 2))
  second = store.put(store.put(first, "x", 1), "z", 3)
  third = store.put(second, "y", 8)
  expect store.diff(first, second) == [:added("z", 3)]

  changes = store.diff_by(first, second, (_, _) => false)
  expect changes.size == 2 and changes.has(:added("z", 3)) and changes.has(:changed("x", 1, 1))
  expect store.diff_by(first, third, (_, _) => true) == [:added("z", 3)]
}
