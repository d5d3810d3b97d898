# Reviews

## 2027-01-07, a second look
The code is as it was for the review below, so that one's bug still stands. I found a bug in time and two more in memory, and no wrong answer or panic.

### What I tried
- **The real limits,** which no test reaches. A store with 5,000 keys failed with `Full` after 381.5 million changes and 16 GiB of nodes, as README says, and its 382 saved versions were still right. A history filled at step 198.6 million, was right at every millionth step, forgot all but 3 million steps, and went on.
- **Odd types,** in 1.4 million random moves against a plain table, with both cuts. Keys were optional, empty records, lists, tuples, trees, the extreme Ints and runs of NUL. Diffs were applied in a store with another hash. I also tried NaN and -0.0 in `diff_by`, 64 KB arrays, and histories as values. Every answer agreed.
- **Time:** a million names on one step, cuts at alternate ends of one busy key, a million failed batches among a million colliding keys, small edits after a huge batch, and `hash_text` on patterned names. None was slow. Changing the size of keys and values showed the bugs.

### Bug 1: cuts take time for the large keys that they keep
**Input.** A few variables are keyed by a whole file's text, and the user tries a small step and takes it back, over and over.

```stet
var run = History<Text, Int>.with_id(hamt.hash_text, 1)
for n in 0..20 { run.put("x".repeat(1_000_000) + "{n}", n) }
for n in 0..1_000_000 {
  run.put("i", n)
  run.rewind_to(20)
}
```

**The right answer.** It takes under a second, as it does with short keys. Each rewind drops one put of "i", and no step in the loop touches a large key. Rule 12 in NOTES.md says that cuts take time for what they drop, and not for what they keep, and the ticket for cuts asked for that "whatever its keys and values are". Very large keys have only been excused for being freed late, and these are never dropped.

**What it did.** It took **150 s**. The time follows the size of what's kept:

| Kept | Work | Time | The same, with |
|-|-|-|-|
| 100 keys of 10 KB | that loop | 5 s | 10-byte keys: 0.7 s |
| 100 keys of 100 KB | that loop | 49 s | 10-byte keys: 0.7 s |
| 10 keys of 1 MB | 10 million puts of "i", each followed by forgetting before the last step minus 1,000 | 19 s | 10-byte keys: 0.8 s |
| 160 values of `[u8; 65536]` | 100,000 empty steps, each rewound | 2 s | values as Lists: 0.05 s |

### Bug 2: a store keeps the room of a fixed-size value that a batch puts and removes
**Input.** Each batch uses a scratch page under a new key. There's no history and no cut.

```stet
page: [u8; 4096] = [1; 4096]
var store = Store<Int, [u8; 4096]>.with_id(hamt.hash_int, 1)
var version = store.empty()
for n in 0..200_000 {
  version = store.batch(version, (edit batch) => {
    batch.put(n, page)
    batch.remove(n)
  })
}
```

**The right answer.** About 24 MB, for the keys, which is what it holds with the pages as `List<u8>`. Every version is empty. NOTES.md says that a value which a batch puts and then removes "doesn't stay in the store", and README that a key has some 100 bytes of its own.

**What it did.** It holds **843 MB**, measured as tests/cut_memory.tests does, and nothing short of dropping the store frees that.

### Bug 3: `forget_before` doesn't free large values of a fixed size either
The review below found this of rewinds, and saw `forget_before` free them. It doesn't when each value has its own key, so a cure for rewinds alone would miss this.

**Input.** With `page` as above:

```stet
var run = History<Int, [u8; 4096]>.with_id(hamt.hash_int, 1)
for n in 0..75_000 {
  run.put(n, page)
  run.remove(n)
}
for _ in 0..1_000_000 { run.record((edit _batch) => {}) }
run.forget_before(150_000)
```

**The right answer.** A few times 25 MB, which is what the million kept steps take alone. None of them has a page, and README says that a cut frees the values that it drops at once. With the pages as Lists, it holds 76 MB.

**What it did.** It holds **383 MB**, measured in the same way.

### A known gap, for the owner to decide
- **A failed batch can double a store's memory.** README allows it "spare room in proportion to what the store holds", though rule 6 says that it leaves nothing behind. In a store of 10,000 such pages, a batch that put each again and then failed left 40 MB, which is as much as the pages take. With Lists it left under 1 MB.

## 2027-01-07, after steps got names
I found one bug, in memory, and no wrong answer or panic.

### What I tried
- 1,500 random runs of 20,000 moves against a plain model, through the public calls alone. They mixed puts, removals, batches, failed batches, names, saved versions and both cuts, and set off some 37,000 replays. They had six hashes from a good one to a constant, up to 20,000 keys at a time, windows of 0 to 100,000 steps, values that are themselves optional, and names that are empty or hold a NUL or an accent. Every answer agreed.
- Time and memory, changing one thing at a time: a million rewinds of one step, a million variables under a short window, eight million names under a long one, 200-byte names, a hash function that carries a large table, and 4 KB values. Only the last showed a fault.
- README's three examples from a program that adds the package, the demo, and test/million_names.stet. All do what README says.

### Bug: a rewind doesn't free large values of a fixed size
**Input.** An emulator keeps its memory pages in a `History<Int, [u8; 4096]>`, and most of its steps write no page.

```stet
page: [u8; 4096] = [1; 4096]
var run = History<Int, [u8; 4096]>.with_id(hamt.hash_int, 1)
for n in 0..200 { run.put(n, page) }
for _ in 0..1_000_000 { run.record((edit _batch) => {}) }
last = run.last_step()
for n in 0..200_000 { run.put(n % 200, page) }
run.rewind_to(last)
```

**The right answer.** The history then holds a few times 26 MB at most, which is what it holds if the last 200,000 puts are never made. README says that "a cut frees the values and names that it drops at once", and NOTES.md's rule 11 that memory depends on what a history keeps. The ticket for cuts asked for a few times what the kept steps need, "whatever its keys and values are". Only very large keys have been excused since.

**What it did.** It still holds **875 MB**, or 33 times as much, measured as tests/cut_memory.tests does. With the same pages as `List<u8>`, it holds 42 MB.

Small rewinds add up in the same way. In place of the last two lines, put one page 1,000 times and rewind to `last`, for each of the 200 pages in turn. The process grows from 28 MB to 852 MB, against 39 MB with Lists. The excess is smaller with no idle steps: 5,000 pages kept from one batch went from 24 MB to 130 MB under such rewinds. A `forget_before` of the 200,000 puts did free them.

### Known gaps, for the owner to decide
README.md or NOTES.md names each of these, and each could hurt a user.
- **A name can come to mean another step.** Name step 1 "crash", and forget before 2. Naming step 3 "crash" then says yes, and whoever noted that name is taken to step 3 with no warning. This is NOTES.md's open question. Rule 10 there says that kept steps answer as if nothing had been forgotten, so it needs an exception if this stays.
- **A cut may not let a full history go on,** since one that needs over 12 GiB isn't replayed. I could only try this in a copy with both limits divided by 1,024. After forgetting the oldest 30% of a full history, a put still failed with `Full`. After 50% it worked.
- **Very large keys are freed late** (already accepted). With 100,000 small steps kept, I put 1,000 keys of 1 MB and rewound each at once. The process grew from 4 MB to 1,058 MB.
- **Stores with the same id give wrong answers** (already accepted). With x = 1 in one and x = 2 in the other, the second accepts the first's version and reads 2. After their open batches are swapped, the first reads 2 from its own sealed version.
