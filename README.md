# hamt
This package lets a Stet program record its variables at every step of a run, and then go back to any step. It's meant for tools such as a time-travelling debugger. The variables are kept in a persistent hash trie, in which an edit copies only the path that it touches, so a million steps with thousands of variables take less than a second to record.

Use a `History` for a run whose steps follow one another. Use a `Store`, which a history is built on, when you want to keep versions of a map yourself and edit any of them. Read "Limits and warnings" before you rely on either.

## Record a run and go back through it
Make a program with `stet new app tool empty`. In its folder, add this package with `stet add PATH/TO/THIS/FOLDER you/hamt`, and put this in src/main.stet:

```stet
import you/hamt
import you/hamt/history { History }

fn main() {
  var run = History<Text, Int>.with_id(hamt.hash_text, 1)

  // Each of these calls adds one step. Step 0 has no variables.
  run.put("total", 0)
  run.record((edit step) => {
    step.put("price", 30)
    step.put("count", 2)
  })
  run.put("total", 60)
  run.remove("price")

  // Go back one step at a time, and list the variables at each.
  for step in reverse 1..=run.last_step() {
    variables = run.store.entries(run.at(step)).map(((name, value)) => "{name} = {value}")
    Console.print("Step {step}: {variables.sorted().join(", ")}")
  }

  // Find the step that last wrote the total, and see what it changed.
  write = run.last_write(run.last_step(), "total") else return
  for change in run.changes(write - 1, write) {
    if change is :changed(name, before, after) {
      Console.print("Step {write} changed {name} from {before} to {after}.")
    }
  }
}
```

`stet run` then prints:

```text
Step 4: count = 2, total = 60
Step 3: count = 2, price = 30, total = 60
Step 2: count = 2, price = 30, total = 0
Step 1: total = 0
Step 3 changed total from 0 to 60.
```

demo/main.stet is a longer example. It finds a bug by going back through a run, names the step just before it, rewinds to there, corrects a variable and runs on. Run it from this folder with `stet run demo/main.stet`.

## Choosing between `new` and `with_id`
Every store and history has an id, which is how it tells its own versions from another's.

- **Use `new` if your program makes more than one store or history.** It draws the id at random, so you don't have to keep the ids apart. It needs a grant: write `may use Random`, indented, below this package's entry in your package.stet.
- **Use `with_id` if you have only one, or don't want to give that grant.** You choose the id, and you must then give each store and history a different one. The examples here each have only one.

## The calls of a history
A `History` comes from `import you/hamt/history`, and numbers the versions of one run. The first argument of `new` and `with_id` is a hash function for its keys. That can be `hamt.hash_text`, `hamt.hash_int`, or your own function from a key to a u32.

| On a `History` | What it does |
|-|-|
| `new(hash_of)`, `with_id(hash_of, id)` | Make a history that has only step 0, which is empty. |
| `put(key, value)`, `remove(key)` | Add a step that makes one edit. |
| `record(change)` | Adds a step that makes any number of edits, in a batch. If `change` fails, no step is added. |
| `first_step()`, `last_step()` | Return the oldest and newest steps that it keeps. |
| `at(step)` | Returns a step's version, which you read from the history's `store`. |
| `get(step, key)` | Returns a variable's value at a step. |
| `changes(start, end)` | Returns the diff between two steps, forward or back. |
| `last_write(step, key)` | Returns the step that wrote the value which the variable has at `step`. |
| `name_step(step, name)` | Gives a step a name, and returns true. If the name is in use, even for that step, it returns false and changes nothing. |
| `step_named(name)` | Returns the step that has this name, or none. |
| `names_of(step)` | Returns a step's names, in the order in which they were given. |
| `rewind_to(step)` | Drops the later steps. The next one builds on this, and takes the number after it. |
| `forget_before(step)` | Drops the earlier steps. Any number up to the first step does nothing, even a negative one. |

Apart from that last case, a call panics if it's given a step that isn't between the first and the last.

### Naming a step
```stet
import you/hamt
import you/hamt/history { History }

fn main() {
  var run = History<Text, Int>.with_id(hamt.hash_text, 1)
  run.put("x", 1)
  run.put("x", 0)
  if not run.name_step(1, "before the crash") { Console.print("That name is in use.") }

  step = run.step_named("before the crash") else return
  Console.print("{step}: {run.names_of(step).join(", ")}")  // 1: before the crash
}
```

A name is any text, even an empty one. Names are compared exactly, and have nothing to do with keys. A step can have any number of them, and they can't be moved or taken off. **A cut drops a step's names with the step.** They're then not found, and can be given again.

### Cutting a history
A call of `rewind_to` or `forget_before` is a *cut*. Cuts let you try something and take it back, or keep only the latest steps of a run that never ends.

```stet
import you/hamt
import you/hamt/history { History }

fn main() {
  var run = History<Text, Int>.with_id(hamt.hash_text, 1)
  run.put("start", 1)
  for n in 2..=100_000 {
    run.put("n", n)
    run.forget_before(run.last_step() - 1000)
  }

  Console.print("{run.first_step()}")  // 99000
  (kept, dropped) = (run.at(99_500), run.at(99_501))

  run.rewind_to(99_500)
  run.put("n", 0)  // This is the new step 99,501.
  Console.print("{run.store.accepts(kept)} {run.store.accepts(dropped)}")  // true false
  Console.print("{run.last_write(99_501, "start") == 1}")  // true
}
```

Kept steps keep their numbers, their names and their answers, and their versions go on working. A dropped step's version is refused for good.

## The calls of a store
A `Store` holds every version of a map. A `Version` is a 24-byte handle to one of them, and has a `size()`. Any version can be edited, and not just the newest.

```stet
import you/hamt { Store }

fn main() {
  var store = Store<Text, Int>.with_id(hamt.hash_text, 1)
  first = store.put(store.empty(), "x", 1)
  second = store.batch(first, (edit batch) => {
    batch.put("x", 2)
    batch.put("y", 3)
  })

  for (name, value) in store.entries(first) { Console.print("{name} = {value}") }  // x = 1

  changes = store.diff(first, second)  // :changed("x", 1, 2) and :added("y", 3)
  patched = store.apply(first, changes)
  Console.print("{store.diff(patched, second).is_empty()}")  // true
}
```

| On a `Store` | What it does |
|-|-|
| `new(hash_of)`, `with_id(hash_of, id)` | Make an empty store, and take the same arguments as for a history. `new` takes an optional `id` too. |
| `empty()` | Returns the version with no keys. |
| `accepts(version)` | Says whether the version is this store's, and its step hasn't been dropped. The other calls panic if not. |
| `get(version, key)`, `has(version, key)` | Look up a key. |
| `entries(version)` | Iterates over keys and values, in no particular order. |
| `put(version, key, value)`, `remove(version, key)` | Return a new version. |
| `batch(version, change)` | Returns one new version for many edits. The batch has `put`, `remove`, `get`, `has` and `size`. If `change` fails, none of its edits is kept. |
| `diff(before, after)` | Lists each key that was added, changed or removed. |
| `diff_by(before, after, is_same)` | Does the same for values whose `==` isn't exact. For floats, pass `(a, b) => a.bits() == b.bits()`. Versions have no `==`, so diff a store of versions this way too, with your own comparison. |
| `apply(version, changes)` | Makes a diff's changes in one batch. |
| `trie_bytes()` | Returns the memory that all versions use, apart from their keys and values. |

## Limits and warnings
- **A version belongs to its store.** Using it with another store panics, unless the two have the same id. Then it can give wrong answers, and swapping their open batches swaps all that they hold. Two random ids are the same once in four billion times.
- **If your program has claims, wrap text values in a record.** A program that has a claim of its own, and a history whose values are bare Text, fails `stet prove` on four of this package's claims. It passes with values such as `data Value { text: Text }`. Wrap a bare List in the same way, since `stet prove` can stall on it.
- **A store can fill up.** It holds up to 16 GiB of nodes and two billion values, and past either an edit fails with `Full`. With 5,000 keys, that's after some 380 million changes. A store without a history keeps every version until you drop the store.
- **If a history is full, drop at least half of it,** at either end, and try the step again. A smaller cut may leave it full, because no nodes are freed while the kept steps need over 12 GiB for their nodes and keys. If the step still fails, because the steps that you kept are the larger ones, halve the history again.
- **A cut sometimes pauses.** It frees the values and names that it drops at once, even values of a fixed size, such as arrays. The rest is freed in bulk when about half of the history is waste, and counts toward the limits until then. That pause takes about as long as recording the kept steps did, or less, however large their keys and values are.
- **Very large keys are freed late** after a cut, because every key is assumed to take 128 bytes.
- **Hashes that collide make paths longer,** up to 13 nodes. If other people choose your keys, hash them with a secret, as `siphash` does.
- **A key's list of values has spare room,** up to as much again as they take. Cuts keep it within that. A value that a batch puts and then removes gives back the room that it took, apart from an eighth of its list's size. For speed, up to 16 keys with short lists give theirs back late. A batch that fails may leave spare room in proportion to what the store holds.
- **Each key has some 100 bytes of its own.** A store suits keys that are written many times. For a large map that's written once, use a Map.

## Speed
All of these times are from one core of the same Intel Xeon machine, where they vary by up to a third from run to run.

test/session.stet is a debugger's session over a made-up run with 5,000 variables. Build it with `stet build test/session.stet -o tmp/session`, and run it with any argument to leave out its checks. A step there takes 27 bytes of trie, and the whole process peaks at about 390 MB.

| Work | Time |
|-|-|
| Record 5,000,000 steps, which make 6.5 million changes | 1.3 s |
| Step back through them all, by `changes` | 0.34 s |
| Read 2,000,000 values at random steps | 0.32 s |
| Find 200,000 last writes | 0.03 s |
| Make 1,000 diffs between far-apart steps, and apply each | 0.90 s |
| List all the variables 2,000 times | 0.34 s |

These scripts are built in the same way:
- slow/sliding_window.stet keeps the last million of 100 million steps. A step and its cut take 320 ns, against 110 ns with no cuts. **The longest pause is 0.2 s,** and the process peaks at 166 MB.
- test/long_cuts.stet records five million steps. After that, 100,000 rounds of rewinding and recording ten steps take 1.1 s.
- test/cut_speed_by_kept_size.stet shows that cuts take as long beside keys of 1 MB as beside short ones, and beside 4 KB arrays as beside Lists.
- test/million_names.stet records two million steps, names every other one, and then finds and lists them all, in 1.1 s. A short name takes about 185 bytes there, since its text is stored twice.
- test/odd_loads.stet times other uses. The slowest is editing old versions at random, at about 1 µs an edit.

## What's proved, and what's tested
These are proved for Text keys and Int values, with any hash function, even a constant one, in a store or in a history that hasn't been cut:
- **A sealed version never changes.** `get`, `has` and `size` give the same answers after any later puts, removals, batches and `apply`s, whether those succeed or fail.
- **Every version holds what a copied table would,** by those three calls, and so does an open batch.
- **A diff has each key whose value differs once, with its true values, and nothing else.** If applying it to the first version succeeds, every key then has the value that it has in the second.
- **A history agrees with its store.** `at`, `get` and `changes` are right at every step, and adding a step leaves the earlier ones as they were. A key has a `last_write` just when it has a value. A `put` becomes its key's last write, and neither `put` nor `remove` changes another key's.
- **What fails leaves nothing behind but spare room.** A put or a removal that fails changes nothing at all, and only fails if the store is nearly full. A batch, an `apply` or a `record` that fails leaves no node, key, value or step.
- **Keys with similar hashes can't pile up.** The store's table of keys has each one within 16 places of where a search for it starts, or else leaves it to an ordinary Map.

These are proved of names, in a cut history too:
- **A kept step lists a name exactly when finding that name gives that step.**
- **Naming a step changes nothing but the names.** It's refused just when the name is in use, and then changes nothing at all. Otherwise the name goes last in that step's list, and the other names stay as they were.
- **A name stays with its step.** A new history has none, and adding a step changes none. A cut removes the names of the steps that it's asked to drop, and no others.

proved.stet states the main ones as tests against plain Maps, which are proved to pass for every list of steps. Read that first. The claims are on the functions that they're about, and their lemmas are in proofs/ and subtrees.stet.

The proofs stop here:
- Apart from names, they don't cover `rewind_to` and `forget_before`, or a history after one. The helpers that drop a key's values and refuse a dropped step's version are proved, but not that a cut uses them correctly.
- In a history, they cover reading a step by its number, or through a new call of `at`. That a version saved earlier still works after more steps is only tested.
- They cover calls that return or fail. That no call panics or runs forever is only tested.
- They cover a store that has only been given its own versions. A version's store id is checked at run time, as are indexes and a step's range.
- `batch` and `record` are proved for a closure that makes any list of puts and removals, and then may fail. A closure that swaps its batch for another store's is refused at run time, if the ids differ.
- "Nearly full" goes by the store's own limit. That this limit is as high as "Take care" says isn't proved, and no test reaches it.
- The code is the same for other types of keys and values, but isn't proved for them all.

These are only tested:
- After any mix of steps, cuts and replays, each kept step and the versions saved from it agree with a plain table, and just the dropped steps' versions are refused.
- A name is never found at a step outside first to last. A million names stay quick, and dropped ones give back their memory.
- A cut history's memory depends on what it keeps, even with large values of a fixed size. Its cuts' time depends on what they drop, and not on the number or the size of what they keep. A full one can be cut and go on. Tests of a full store lower its limits, and the test of steps past five billion starts there.
- `entries` lists just what a version holds, the size of what `apply` returns is right, and `apply` fails only when the store is full.
- `diff_by` is right with an `is_same` other than `==`.
- A `record` counts as the last write of just the keys that it puts.
- Lone entries are folded upward, a batch edits its own nodes in place, and a diff never enters a shared subtree.
- Keys that are chosen to crowd the table of keys are still quick to add, find and forget.
- A value that a batch puts and then removes gives back its memory.
- A failed batch gives back its memory, apart from 3 MB of drafts and spare room in proportion to what the store holds.
- A million steps stay under 45 bytes of trie for each change, and the whole session above agrees with a plain table. The hashes for text are spread evenly.

The model tests compare stores and histories with plain Maps as well, under hashes from a good one to a constant, and with up to 40,000 keys in a store and 1,100 in a history.

## Working on the package
The comment at the top of each file says more, and `stet doc FILE --code` prints a file without its proofs. NOTES.md has the rules that every change has to keep.

| File | What it holds |
|-|-|
| hamt.stet, history.stet | These have the public calls. |
| store/ | This has the insides of a store's reads, edits, batches and cuts, and the terms of its claims. |
| trie.stet | Edits change drafts of the nodes in place, and then seal a new node for each level of their path. |
| slots.stet, nodes.stet, patches.stet | A node has 32 slots and two bitmaps. A copy of a busy node is stored as a patch to its last copy, usually of one byte. |
| diff.stet, walk.stet | These make diffs, which skip shared subtrees, and listings. |
| keys.stet, values.stet, writes.stet, stack.stet, hashing.stet | These hold each key once, with the list of its values, and hash text. |
| spare_room.stet | This says when the room of what's been dropped is given back. |
| journal.stet, timeline.stet, write_index.stet | These note what each step changed, and where each key was written. They let `get`, `last_write` and a single step's `changes` do without the trie. |
| step_names.stet | This has each name's step, and each step's names. |
| kept_steps.stet, compaction.stet, renumbering.stet | These say which versions outlive a cut. When enough is waste, a compaction replays the kept steps in a new trie, without hashing or copying their keys and values. |

A .tests file beside a module tests its insides. The files in test/ use only the public calls, and share the helpers in test/support/. `stet test` runs the .tests files. The .stet files there are scripts that measure the optimized build, and `stet test --scripts` runs them too. slow/ has a script that's run by hand. Before a change lands, `stet prove --thorough` and `stet test --thorough --scripts` have to pass.
