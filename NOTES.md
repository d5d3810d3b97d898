# Notes

## Open questions
- Should memory ever be given back? The spec wants every step remembered, so a store frees nothing until it's dropped. A debugger that keeps only recent steps would have to move them to a new store.
- Is a patch a copy? Every edit makes a new node on each level of its path, but a busy node's copy is stored as its difference from the last one, and that includes any change to its two bitmaps. I took that to be node storage, which the spec leaves to the builder.
- Is a grant too much to ask? Only a random id lets a store tell its own versions from another's with no help from its caller, so `new` needs `may use Random`, and the package used to need no grant. `with_id` still needs none.
- Is it enough to tell callers that ids must differ? Two stores that were given one id answer for each other's versions without a warning, and a closure that swaps their batches breaks rule 1. The alternative is to drop `with_id` and `new`'s `id`, so that every caller needs the grant.
- Should callers be able to compare versions? Today they can't, so a store whose values are versions of another, such as a debugger's objects, can't be diffed. An `==` would say that two handles are the same, and not that their contents are, which could mislead.

## Rules that must always hold
1. A sealed version never changes, whatever later edits or batches do.
2. Every version holds what a plain copied table would hold, even when different keys have identical hashes.
3. Applying the diff between any two versions to the first gives exactly the contents of the second.
4. A change costs about one path of memory, so a million steps with thousands of variables take seconds.
5. A diff takes time for what differs, and not for what the two versions share.
6. An edit or a batch that fails leaves nothing behind.
7. A history's step never changes, and `get`, `changes` and `last_write` agree with that step's version.
8. A store refuses a version or a batch from a store that has another id.
9. Keys whose hashes are alike cost a longer path, of at most 13 nodes, and never a search through each other.

## Other rules
- A put always makes a new version and counts as a write for `last_write`, even if the key already had that value. A diff leaves such a key out.
- Removing a key that isn't there returns the same version. In a history it still adds a step, as does a batch with no edits.
- `apply` doesn't check a change's value from before, so a diff can be applied to any version, in any store.
- The order of `entries` and of a diff is the same in every run, but may differ between versions with the same contents.
- The numbers that `hash_text` gives are the same in every run, but may change with a release of this package, as that order may.
- While a batch is open, its store can only be read through the batch.
- A value that a batch puts and then overwrites or removes doesn't stay in the store. A key stays even when it's removed, unless the batch that brought it fails.
