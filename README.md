# hamt
A persistent hash trie for Stet, with batch edits and structural diffs. SPEC.md says what it's for.
