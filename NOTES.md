# Notes

## Open questions
- Should memory ever be given back? The spec wants every step remembered, so a store frees nothing until it's dropped. A debugger that keeps only recent steps would have to move them to a new store.

## Rules that must always hold
1. A sealed version never changes, whatever later edits or batches do.
2. Every version holds what a plain copied table would hold, even when different keys have identical hashes.
3. Applying the diff between any two versions to the first gives exactly the contents of the second.
4. A change costs about one path of memory, so a million steps with thousands of variables take seconds.
5. A diff takes time for what differs, and not for what the two versions share.
6. An edit or a batch that fails leaves nothing behind.
