# Notes

## Open questions
None.

## Rules that must always hold
1. What's kept never changes. A sealed version gives the same answers whatever later edits, batches or cuts do, and its own store refuses it only if its step was dropped. A history's kept step answers as it would if no step had been forgotten and the rewound ones had never been recorded, and `get`, `changes` and `last_write` agree with that step's version.
2. Every version holds what a plain copied table would hold, even when different keys have identical hashes.
3. Applying the diff between any two versions to the first gives exactly the contents of the second.
4. A change costs about one path of memory, so a million steps with thousands of variables take seconds.
5. A diff takes time for what differs, and not for what the two versions share.
6. Memory follows what's kept.
   - An edit or a batch that fails leaves nothing behind, except that a batch may leave spare room in proportion to what the store holds.
   - A value that a batch puts and then removes leaves nothing behind but spare room: up to an eighth of the size of its key's list of values, or the room that up to 16 keys with short lists give back late.
   - A history's memory, and what counts toward its store's limits, don't depend on how long it has run. Once it's cut, its memory stays within a few times what its kept steps need, plus a small fixed amount, whatever the type of its values. Very large keys that are dropped may be freed late.
7. A store refuses a version or a batch from a store that has another id, whatever cuts either has had.
8. Keys whose hashes are alike cost a longer path, of at most 13 nodes, and never a search through each other.
9. Averaged over a run, cuts take time for what they drop, and not for the number or the size of what they keep. They never fail, even on a full history, though one that drops less than half of it may leave it full.
10. A name belongs to one kept step, and affects no other answer. Finding it gives a step exactly when that step lists it. It stays until that step is dropped, at either end, and can then be given again.

## Other rules
- A put always makes a new version and counts as a write for `last_write`, even if the key already had that value. A diff leaves such a key out.
- Removing a key that isn't there returns the same version. In a history it still adds a step, as does a batch with no edits.
- `apply` doesn't check a change's value from before, so a diff can be applied to any version, in any store.
- The order of `entries` and of a diff is the same in every run, but may differ between versions with the same contents. It isn't one of a version's answers, and a cut can change it for keys whose hashes collide.
- The numbers that `hash_text` gives are the same in every run, but may change with a release of this package, as that order may.
- While a batch is open, its store can only be read through the batch.
- A value that a batch puts and then overwrites doesn't stay in the store. A key stays even when it's removed, unless the batch that brought it fails or its history is cut.
- A store accepts its own `empty()` even after step 0 has been forgotten.
- A step can be named even when its history is full. Names don't count toward the store's limits, or in `trie_bytes`.
