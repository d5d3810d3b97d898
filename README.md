# hamt
A map that remembers everything: a persistent hash trie for Stet, with batch edits and structural diffs. An edit copies only the path that it touches, so a time-travelling debugger can keep every variable at every step.

Add it to your program with `stet add PATH/TO/THIS/FOLDER you/hamt`. Then write `may use Random` below its entry in package.stet, or make your stores by `with_id`, which needs no grant.

```stet
import you/hamt { Store }

fn main() {
  var store = Store<Text, Int>.new(hamt.hash_text)
  first = store.put(store.empty(), "x", 1)
  second = store.batch(first, (edit batch) => {
    batch.put("x", 2)
    batch.put("y", 3)
  })

  for (name, value) in store.entries(first) { Console.print("{name} = {value}") }  // x = 1

  changes = store.diff(first, second)  // :changed("x", 1, 2) and :added("y", 3)
  patched = store.apply(first, changes)
  Console.print("{store.diff(patched, second).is_empty()}")  // true
}
```

demo/main.stet uses a `History` to find a bug by going back through a run, and then names the step just before it, rewinds to there, corrects a variable and runs on. Build it with `stet build demo/main.stet -o tmp/demo`.

## The calls
A `Store` holds every version of a map. A `Version` is a 24-byte handle to one of them, and has a `size()`. Any version can be edited, and not just the newest.

| On a `Store` | What it does |
|-|-|
| `new(hash_of)` | Makes a store with a random id. `hash_of` is `hash_text`, `hash_int`, or your own function from a key to a u32. |
| `with_id(hash_of, id)` | The same, with an id that you choose. `new` takes an `id` too. |
| `empty()` | The version with no keys. |
| `accepts(version)` | Whether the version is this store's, and its step hasn't been dropped. The other calls panic if not. |
| `get(version, key)`, `has(version, key)` | Look up a key. |
| `entries(version)` | Iterates over keys and values, in no particular order. |
| `put(version, key, value)`, `remove(version, key)` | Return a new version. |
| `batch(version, change)` | Returns one new version for many edits. The batch has `put`, `remove`, `get`, `has` and `size`. If `change` fails, nothing is kept. |
| `diff(before, after)` | Lists each key that was added, changed or removed. |
| `diff_by(before, after, is_same)` | The same, for values whose `==` isn't exact. For floats, pass `(a, b) => a.bits() == b.bits()`. Versions have no `==`, so diff a store of versions this way too, with your own comparison. |
| `apply(version, changes)` | Makes a diff's changes in one batch. |
| `trie_bytes()` | The memory that all versions use, apart from their keys and values. |

A `History`, from `import you/hamt/history`, numbers the versions of one run. Step 0 is empty. It's made by `new` or `with_id`, as a store is.

| On a `History` | What it does |
|-|-|
| `put(key, value)`, `remove(key)`, `record(change)` | Add one step. `record` runs a batch. |
| `first_step()`, `last_step()` | The oldest and newest steps that it keeps. |
| `at(step)` | A step's version, to read from its `store`. |
| `get(step, key)` | A variable's value at a step. |
| `changes(start, end)` | The diff between two steps, forward or back. |
| `last_write(step, key)` | The step that wrote the value which the variable has at `step`. |
| `name_step(step, name)` | Gives a step a name, and returns true. If the name is in use, even for that step, it returns false and changes nothing. |
| `step_named(name)` | The step that has this name, or none. |
| `names_of(step)` | A step's names, in the order in which they were given. |
| `rewind_to(step)` | Drops the later steps. The next one builds on this, and takes the number after it. |
| `forget_before(step)` | Drops the earlier steps. Any number up to the first step does nothing, even a negative one. |

Any other step outside first to last panics.

## Naming a step
```stet
import you/hamt
import you/hamt/history { History }

fn main() {
  var run = History<Text, Int>.new(hamt.hash_text)
  run.put("x", 1)
  run.put("x", 0)
  if not run.name_step(1, "before the crash") { Console.print("That name is in use.") }

  step = run.step_named("before the crash") else return
  Console.print("{step}: {run.names_of(step).join(", ")}")  // 1: before the crash
}
```

A name is any text, even an empty one. Names are compared exactly, and have nothing to do with keys. A step can have any number of them, and they can't be moved or taken off. **A cut drops a step's names with the step.** They're then not found, and can be given again.

## Cutting a history
```stet
import you/hamt
import you/hamt/history { History }

fn main() {
  var run = History<Text, Int>.new(hamt.hash_text)
  run.put("start", 1)
  for n in 2..=100_000 {
    run.put("n", n)
    run.forget_before(run.last_step() - 1000)
  }

  Console.print("{run.first_step()}")  // 99000
  (kept, dropped) = (run.at(99_500), run.at(99_501))

  run.rewind_to(99_500)
  run.put("n", 0)  // This is the new step 99,501.
  Console.print("{run.store.accepts(kept)} {run.store.accepts(dropped)}")  // true false
  Console.print("{run.last_write(99_501, "start") == 1}")  // true
}
```

Kept steps keep their numbers, their names and their answers, and their versions go on working. A dropped step's version is refused for good.

A cut frees the values and names that it drops at once, even values of a fixed size, such as arrays. Nodes and keys are freed in bulk: when about half of a history is waste, a cut replays the kept steps in a new trie. That pause takes about as long as recording them did, or less. It doesn't hash or copy the kept keys and values, so their size doesn't slow the cuts. A key is reckoned at 128 bytes for this, so very large ones are freed later than their size deserves.

**A cut that drops less than half of a full history may leave it full,** since one whose kept nodes and keys need over 12 GiB isn't replayed. So when a step fails with `Full`, drop at least half of the history, at either end, and try the step again. If it still fails, because the steps that you kept are the larger ones, halve the history again.

## Take care
- **A version belongs to its store.** Using it with another store panics, unless the two have the same id. Then it can give wrong answers, and swapping their open batches swaps all that they hold. Two random ids are the same once in four billion times. If you choose the ids, give each store its own.
- **A store without a history keeps every version until it's dropped.** A store holds up to 16 GiB of nodes and two billion values, and past either an edit fails with `Full`. With 5,000 keys, that's after some 380 million changes. What a history drops stops counting when it's freed in bulk.
- **Hashes that collide make paths longer,** up to 13 nodes. If other people choose your keys, hash them with a secret, as `siphash` does.
- **A key's list of values has spare room,** up to as much again as they take. Cuts keep it within that. A value that a batch puts and then removes gives back the room that it took, apart from an eighth of its list's size. For speed, up to 16 keys with short lists give theirs back late.
- **Each key has some 100 bytes of its own.** A store suits keys that are written many times. For a large map that's written once, use a Map.

## Speed
test/session.stet is a debugger's session over a made-up run with 5,000 variables. Build it with `stet build test/session.stet -o tmp/session`, and run it with any argument to leave out its checks. On one x86-64 core:

| Work | Time |
|-|-|
| Record 5,000,000 steps, which make 6.5 million changes | 0.83 s |
| Step back through them all, by `changes` | 0.18 s |
| 2,000,000 values at random steps | 0.28 s |
| 200,000 last writes | 0.02 s |
| 1,000 diffs between far-apart steps, each applied | 0.59 s |
| 2,000 listings of all the variables | 0.18 s |

A step takes 27 bytes of trie, and the whole process peaks at about 380 MB. test/odd_loads.stet times other uses. The slowest is editing old versions at random, at about 1 µs an edit.

slow/sliding_window.stet keeps the last million of 100 million steps, and is built the same way. A step and its cut take 250 ns, against 90 ns with no cuts. **The longest pause is 0.1 s,** and the process peaks at 167 MB. In test/long_cuts.stet, 100,000 rounds of rewinding and recording ten steps take 0.9 s, after five million steps. In test/cut_times.stet, cuts take as long beside keys of 1 MB as beside short ones, and beside 4 KB arrays as beside Lists.

test/million_names.stet records two million steps, names every other one, and then finds and lists them all, in 1.2 to 2.1 s on a machine that takes 2.6 times as long as the table says. A short name takes about 185 bytes there, since its text is stored twice.

## How it works
The comment at the top of each file says more. `stet doc FILE --code` prints a file without its proofs.

| File | What it holds |
|-|-|
| trie.stet | Edits, which change drafts of the nodes in place, and then seal a new node for each level of their path. |
| slots.stet, nodes.stet, patches.stet | Nodes of 32 slots with two bitmaps. A copy of a busy node is stored as a patch to its last copy, usually of one byte. |
| diff.stet, walk.stet | Diffs, which skip shared subtrees, and listings. |
| keys.stet, values.stet, writes.stet, stack.stet, hashing.stet | Each key once, the list of its values, which gives back its room, and the hash for text. |
| timeline.stet, write_index.stet | What each step of a history changed, and the steps at which each key was written. They let `get`, `last_write` and a single step's `changes` do without the trie. |
| step_names.stet | Each name's step, and each step's names. |
| kept_steps.stet, compaction.stet, renumbering.stet | Which versions outlive a cut, and when and how a history's waste is freed. |

## What's proved, and what's tested
These are proved for Text keys and Int values, with any hash function, even a constant one, in a store or in a history that hasn't been cut:
- **A sealed version never changes.** `get`, `has` and `size` give the same answers after any later puts, removals, batches and `apply`s, whether those succeed or fail.
- **Every version holds what a copied table would,** by those three calls, and so does an open batch.
- **A diff has each key whose value differs once, with its true values, and nothing else.** If applying it to the first version succeeds, every key then has the value that it has in the second.
- **A history agrees with its store.** `at`, `get` and `changes` are right at every step, and adding a step leaves the earlier ones as they were. A key has a `last_write` just when it has a value. A `put` becomes its key's last write, and neither `put` nor `remove` changes another key's.
- **What fails leaves nothing behind but spare room.** A put or a removal that fails changes nothing at all, and only fails if the store is nearly full. A batch, an `apply` or a `record` that fails leaves no node, key, value or step.
- **Keys with similar hashes can't pile up.** The store's table of keys has each one within 16 places of where a search for it starts, or else leaves it to an ordinary Map.

These are proved of names, in a cut history too:
- **A kept step lists a name exactly when finding that name gives that step.**
- **Naming a step changes nothing but the names.** It's refused just when the name is in use, and then changes nothing at all. Otherwise the name goes last in that step's list, and the other names stay as they were.
- **A name stays with its step.** A new history has none, and adding a step changes none. A cut removes the names of the steps that it's asked to drop, and no others.

proved.stet states the main ones as tests against plain Maps, which are proved to pass for every list of steps. Read that first. The claims are on the functions that they're about, and their lemmas are in proofs/ and subtrees.stet.

The proofs stop here:
- Apart from names, they don't cover `rewind_to` and `forget_before`, or a history after one. The helpers that drop a key's values and refuse a dropped step's version are proved, but not that a cut uses them correctly.
- In a history, they cover reading a step by its number, or through a new call of `at`. That a version saved earlier still works after more steps is only tested.
- They cover calls that return or fail. That no call panics or runs forever is only tested.
- They cover a store that has only been given its own versions. A version's store id is checked at run time, as are indexes and a step's range.
- `batch` and `record` are proved for a closure that makes any list of puts and removals, and then may fail. A closure that swaps its batch for another store's is refused at run time, if the ids differ.
- "Nearly full" goes by the store's own limit. That this limit is as high as "Take care" says isn't proved, and no test reaches it.
- The code is the same for other types of keys and values, but isn't proved for them all.

These are only tested:
- After any mix of steps, cuts and replays, each kept step and the versions saved from it agree with a plain table, and just the dropped steps' versions are refused.
- A name is never found at a step outside first to last. A million names stay quick, and dropped ones give back their memory.
- A cut history's memory depends on what it keeps, even with large values of a fixed size. Its cuts' time depends on what they drop, and not on the number or the size of what they keep. A full one can be cut and go on. Tests of a full store lower its limits, and the test of steps past five billion starts there.
- `entries` lists just what a version holds, the size of what `apply` returns is right, and `apply` fails only when the store is full.
- `diff_by` is right with an `is_same` other than `==`.
- A `record` counts as the last write of just the keys that it puts.
- Lone entries are folded upward, a batch edits its own nodes in place, and a diff never enters a shared subtree.
- Keys that are chosen to crowd the table of keys are still quick to add, find and forget.
- A value that a batch puts and then removes gives back its memory.
- A failed batch gives back its memory, apart from 3 MB of drafts and spare room in proportion to what the store holds.
- A million steps stay under 45 bytes of trie for each change, and the whole session above agrees with a plain table. The hashes for text are spread evenly.

The model tests compare stores and histories with plain Maps as well, under hashes from a good one to a constant, and with up to 40,000 keys in a store and 1,100 in a history.
