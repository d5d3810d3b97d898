// Holds each key that a store has seen once, and numbers them from 0. The rest of the package works
// with those numbers, so a call hashes and compares its key only here.

const min_bucket_count = 16

// With three buckets in four empty, nearly every search ends at the first one that it tries.
const buckets_per_key = 4

// `buckets` is a hash table with linear probing. Each holds a key's number plus 1, or else 0. It
// has only the first key with each hash, and the others are in `colliding`. Keys stay after they're
// removed from a version, so searching those one by one would get slower all through a run.
internal type Keys<K: Key + Copy + Owned> {
  internal readonly by_number: List<K> = [],
  internal readonly hashes: List<u32> = [],
  buckets: List<u32> = [],
  colliding: Map<K, u32> = Map(),
}

internal fn Keys.new() -> Keys<K> { Keys {} }

internal fn Keys.size(self) -> Size { @by_number.size }

internal inline fn Keys.number_of(self, key: K, hash: u32) -> u32? {
  if @buckets.is_empty() { return none }

  content = @buckets[@bucket_of(hash)]
  if content == 0 { return none }
  if @by_number[content - 1] == key { content - 1 } else { @colliding.get(key) }
}

// For a key that isn't here, returns the number that `add` would give it.
internal fn Keys.number_or_next(self, key: K, hash: u32) -> u32 {
  @number_of(key, hash) else u32(@size())
}

// Adds a key that isn't here yet, and returns its number.
internal fn Keys.add(edit self, key: K, hash: u32) -> u32 {
  number = u32(@size())
  if @size() * buckets_per_key >= @buckets.size {
    @buckets = List.filled(max(min_bucket_count, 2 * @buckets.size), u32(0))
    for earlier in 0..number { _ = @claim_bucket(earlier) }
  }

  @by_number.push(key)
  @hashes.push(hash)
  if not @claim_bucket(number) { @colliding[key] = number }
  number
}

// Puts a key in the table, unless one with the same hash is there.
fn Keys.claim_bucket(edit self, number: u32) -> Bool {
  at = @bucket_of(@hashes[number])
  if @buckets[at] != 0 { return false }

  @buckets[at] = number + 1
  true
}

// Forgets all but the first `size` keys. A search only passes over keys that are older than the one
// it finds, so emptying the buckets of the newest ones first cuts no search short.
internal fn Keys.truncate(edit self, size: Size) {
  for number in reverse size..@size() {
    at = @bucket_of(@hashes[number])
    if @buckets[at] == number + 1 {
      @buckets[at] = 0
    } else {
      _ = @colliding.swap_remove(@by_number[number])
    }
  }

  @by_number.truncate(size)
  @hashes.truncate(size)
}

// Returns the bucket that has this hash, or else the empty one where it would go.
inline fn Keys.bucket_of(self, hash: u32) -> Int {
  // The multiplication spreads out hashes that differ in only a few bits.
  var at = Int((u64(hash) *% 0x9e37_79b9_7f4a_7c15).mul_high(u64(@buckets.size)))
  while @buckets[at] != 0 and @hashes[@buckets[at] - 1] != hash {
    at = if at + 1 == @buckets.size { 0 } else { at + 1 }
  }

  at
}
