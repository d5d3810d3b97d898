# Notes

## Open questions
None.

## Rules that must always hold
1. A sealed version never gives a different answer, whatever later edits, batches or cuts do. Its own store refuses it only if its step was dropped.
2. Every version holds what a plain copied table would hold, even when different keys have identical hashes.
3. Applying the diff between any two versions to the first gives exactly the contents of the second.
4. A change costs about one path of memory, so a million steps with thousands of variables take seconds.
5. A diff takes time for what differs, and not for what the two versions share.
6. An edit or a batch that fails leaves nothing behind, except that a batch may leave spare room in proportion to what the store holds.
7. A history's kept step never changes, and `get`, `changes` and `last_write` agree with that step's version.
8. A store refuses a version or a batch from a store that has another id, whatever cuts either has had.
9. Keys whose hashes are alike cost a longer path, of at most 13 nodes, and never a search through each other.
10. After any mix of recording and cuts, each kept step answers as it would in a history that never recorded the rewound steps and never forgot any, except that a forgotten step's name is free to be given again.
11. A history's memory, and what counts toward its store's limits, depend on what it keeps, and not on how long it has run. Once it's cut, its memory stays within a few times what its kept steps need, plus a small fixed amount, whatever the type of its values. Very large keys that are dropped may be freed late.
12. Averaged over a run, cuts take time for what they drop, and not for the number or the size of what they keep. They never fail, even on a full history, though one that drops less than half of it may leave it full.
13. Finding a name gives a step exactly when that step lists the name, so it's always a step that can be read.
14. Naming a step changes no value, version, change or last write.
15. A name stays with its step for as long as that step is kept. A dropped step's names go with it, at either end, and can be given again.
16. A value that a batch puts and then removes doesn't keep its memory.

## Other rules
- A put always makes a new version and counts as a write for `last_write`, even if the key already had that value. A diff leaves such a key out.
- Removing a key that isn't there returns the same version. In a history it still adds a step, as does a batch with no edits.
- `apply` doesn't check a change's value from before, so a diff can be applied to any version, in any store.
- The order of `entries` and of a diff is the same in every run, but may differ between versions with the same contents. It isn't one of a version's answers, and a cut can change it for keys whose hashes collide.
- The numbers that `hash_text` gives are the same in every run, but may change with a release of this package, as that order may.
- While a batch is open, its store can only be read through the batch.
- A value that a batch puts and then overwrites doesn't stay in the store. A key stays even when it's removed, unless the batch that brought it fails or its history is cut.
- A dropped step's version is refused from the moment of the cut. The store's `empty()` is always accepted.
- A step can be named even when its history is full. Names don't count toward the store's limits, or in `trie_bytes`.
