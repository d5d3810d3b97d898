# hamt
A map that remembers everything: a persistent hash trie for Stet, with batch edits and structural diffs. An edit copies only the path that it touches, so a time-travelling debugger can keep every variable at every step.

Add it to your program with `stet add PATH/TO/THIS/FOLDER you/hamt`. Then write `may use Random` below its entry in package.stet, or make your stores by `with_id`, which needs no grant.

```stet
import you/hamt { Store }

fn main() {
  var store = Store<Text, Int>.new(hamt.hash_text)
  first = store.put(store.empty(), "x", 1)
  second = store.batch(first, (edit batch) => {
    batch.put("x", 2)
    batch.put("y", 3)
  })

  for (name, value) in store.entries(first) { Console.print("{name} = {value}") }  // x = 1

  changes = store.diff(first, second)  // :changed("x", 1, 2) and :added("y", 3)
  patched = store.apply(first, changes)
  Console.print("{store.diff(patched, second).is_empty()}")  // true
}
```

demo/main.stet uses a `History` to find a bug by going back through a run. Build it with `stet build demo/main.stet -o tmp/demo`.

## The calls
A `Store` holds every version of a map. A `Version` is a 12-byte handle to one of them, and has a `size()`. Any version can be edited, and not just the newest.

| On a `Store` | What it does |
|-|-|
| `new(hash_of)` | Makes a store with a random id. `hash_of` is `hash_text`, `hash_int`, or your own function from a key to a u32. |
| `with_id(hash_of, id)` | The same, with an id that you choose. `new` takes an `id` too. |
| `empty()` | The version with no keys. |
| `get(version, key)`, `has(version, key)` | Look up a key. |
| `entries(version)` | Iterates over keys and values, in no particular order. |
| `put(version, key, value)`, `remove(version, key)` | Return a new version. |
| `batch(version, change)` | Returns one new version for many edits. The batch has `put`, `remove`, `get`, `has` and `size`. If `change` fails, nothing is kept. |
| `diff(before, after)` | Lists each key that was added, changed or removed. |
| `diff_by(before, after, is_same)` | The same, for values whose `==` isn't exact. For floats, pass `(a, b) => a.bits() == b.bits()`. |
| `apply(version, changes)` | Makes a diff's changes in one batch. |
| `trie_bytes()` | The memory that all versions use, apart from their keys and values. |

A `History`, from `import you/hamt/history`, numbers the versions of one run. Step 0 is empty. It's made by `new` or `with_id`, as a store is.

| On a `History` | What it does |
|-|-|
| `put(key, value)`, `remove(key)`, `record(change)` | Add one step. `record` runs a batch. |
| `last_step()`, `at(step)` | The newest step, and a step's version, to read from its `store`. |
| `get(step, key)` | A variable's value at a step. |
| `changes(start, end)` | The diff between two steps, forward or back. |
| `last_write(step, key)` | The step that wrote the value which the variable has at `step`. |

## Take care
- **A version belongs to its store.** Using it with another store panics, unless the two have the same id, and then it can give wrong answers. Two random ids are the same once in four billion times. If you choose the ids, give each store its own.
- **Memory is freed only when the store is dropped.** A store holds up to 16 GiB of nodes, and after that an edit fails with `Full`.
- **Hashes that collide make paths longer,** up to 13 nodes. If other people choose your keys, hash them with a secret, as `siphash` does.
- **Each key has some 100 bytes of its own.** A store suits keys that are written many times. For a large map that's written once, use a Map.

## Speed
test/session.stet is a debugger's session over a made-up run with 5,000 variables. Build it with `stet build test/session.stet -o tmp/session`, and run it with any argument to leave out its checks. On one x86-64 core:

| Work | Time |
|-|-|
| Record 5,000,000 steps, which make 6.5 million changes | 0.83 s |
| Step back through them all, by `changes` | 0.18 s |
| 2,000,000 values at random steps | 0.28 s |
| 200,000 last writes | 0.02 s |
| 1,000 diffs between far-apart steps, each applied | 0.59 s |
| 2,000 listings of all the variables | 0.18 s |

A step takes 27 bytes of trie, and the whole process peaks at about 380 MB. test/odd_loads.stet times other uses. The slowest is editing old versions at random, at about 1 µs an edit.

## How it works
The comment at the top of each file says more.

| File | What it holds |
|-|-|
| trie.stet | Edits, which change drafts of the nodes in place, and then seal a new node for each level of their path. |
| slots.stet, nodes.stet, patches.stet | Nodes of 32 slots with two bitmaps. A copy of a busy node is stored as a patch to its last copy, usually of one byte. |
| diff.stet, walk.stet | Diffs, which skip shared subtrees, and listings. |
| keys.stet, values.stet, hashing.stet | Each key once, the list of its values, and the hash for text. |
| timeline.stet, write_index.stet | What each step of a history changed, and the steps at which each key was written. They let `get`, `last_write` and a single step's `changes` do without the trie. |

## What's proved, and what's tested
These are proved, for stores of Int values with Int or Text keys:
- No put or removal, in a batch or outside one, overwrites or drops a sealed node, patch, key or value. Nor does opening, sealing or abandoning a batch.
- A put or a removal that fails leaves the store exactly as it was.

That's half of "a sealed version never changes". The other half is only tested: that a version reads only what's sealed, or drafts that agree with it.

It's also proved that a history's search of a sorted list of steps, which guesses where to look, finds what a plain count would. Keeping those lists is only tested. So is all of this:
- Every version holds what a plain copied Map would, under five hashes from a good one to a constant, with edits, batches and failed batches that branch from old versions.
- A diff lists exactly the keys that differ, applying it gives the second version, and it never enters a shared subtree.
- Lone entries are folded upward, a batch edits its own nodes in place, and a failed batch leaves no node, key or value behind.
- A history's answers agree with plain tables, up to the whole session above, and a million steps stay under 45 bytes of trie for each change.

Indexes, a step's range and a version's store id are checked at run time.
