# Reviews

## 2027-01-07, after steps got names
I found one bug, in memory, and no wrong answer or panic.

### What I tried
- 1,500 random runs of 20,000 moves against a plain model, through the public calls alone. They mixed puts, removals, batches, failed batches, names, saved versions and both cuts, and set off some 37,000 replays. They had six hashes from a good one to a constant, up to 20,000 keys at a time, windows of 0 to 100,000 steps, values that are themselves optional, and names that are empty or hold a NUL or an accent. Every answer agreed.
- Time and memory, changing one thing at a time: a million rewinds of one step, a million variables under a short window, eight million names under a long one, 200-byte names, a hash function that carries a large table, and 4 KB values. Only the last showed a fault.
- README's three examples from a program that adds the package, the demo, and test/million_names.stet. All do what README says.

### Bug: a rewind doesn't free large values of a fixed size
**Input.** An emulator keeps its memory pages in a `History<Int, [u8; 4096]>`, and most of its steps write no page.

```stet
page: [u8; 4096] = [1; 4096]
var run = History<Int, [u8; 4096]>.with_id(hamt.hash_int, 1)
for n in 0..200 { run.put(n, page) }
for _ in 0..1_000_000 { run.record((edit _batch) => {}) }
last = run.last_step()
for n in 0..200_000 { run.put(n % 200, page) }
run.rewind_to(last)
```

**The right answer.** The history then holds a few times 26 MB at most, which is what it holds if the last 200,000 puts are never made. README says that "a cut frees the values and names that it drops at once", and NOTES.md's rule 11 that memory depends on what a history keeps. The ticket for cuts asked for a few times what the kept steps need, "whatever its keys and values are". Only very large keys have been excused since.

**What it did.** It still holds **875 MB**, or 33 times as much, measured as tests/cut_memory.tests does. With the same pages as `List<u8>`, it holds 42 MB.

Small rewinds add up in the same way. In place of the last two lines, put one page 1,000 times and rewind to `last`, for each of the 200 pages in turn. The process grows from 28 MB to 852 MB, against 39 MB with Lists. The excess is smaller with no idle steps: 5,000 pages kept from one batch went from 24 MB to 130 MB under such rewinds. A `forget_before` of the 200,000 puts did free them.

### Known gaps, for the owner to decide
README.md or NOTES.md names each of these, and each could hurt a user.
- **A name can come to mean another step.** Name step 1 "crash", and forget before 2. Naming step 3 "crash" then says yes, and whoever noted that name is taken to step 3 with no warning. This is NOTES.md's open question. Rule 10 there says that kept steps answer as if nothing had been forgotten, so it needs an exception if this stays.
- **A cut may not let a full history go on,** since one that needs over 12 GiB isn't replayed. I could only try this in a copy with both limits divided by 1,024. After forgetting the oldest 30% of a full history, a put still failed with `Full`. After 50% it worked.
- **Very large keys are freed late** (already accepted). With 100,000 small steps kept, I put 1,000 keys of 1 MB and rewound each at once. The process grew from 4 MB to 1,058 MB.
- **Stores with the same id give wrong answers** (already accepted). With x = 1 in one and x = 2 in the other, the second accepts the first's version and reads 2. After their open batches are swapped, the first reads 2 from its own sealed version.
