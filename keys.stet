// Holds each key that a store has seen once, and numbers them from 0. The rest of the package works
// with those numbers, so a call hashes and compares its key only here.

import cost

part proofs/keys

const min_bucket_count = 16

// With three buckets in four empty, nearly every search ends at the first one that it tries.
const buckets_per_key = 4

// `buckets` is a hash table with linear probing. Each holds a key's number plus 1, or else 0. It
// has only the first key with each hash, and the others are in `colliding`. Keys stay after they're
// removed from a version, so searching those one by one would get slower all through a run.
internal type Keys<K: Key + Copy + Owned> {
  internal readonly by_number: List<K> = [],
  internal readonly hashes: List<u32> = [],
  buckets: List<u32> = [],
  colliding: Map<K, u32> = Map(),
}
  claim @hashes.size == @by_number.size <= 1 << 32

// No key is here twice, and each is in the table or else in `colliding`.
internal spec fn Keys.is_valid(self) -> Bool {
  (every later in 0..@size() {
    every at in 0..later { @by_number[at] != @by_number[later] }
  })
    and is_table(@buckets, @hashes, @size())
    and lists_collisions(@colliding, @by_number, @hashes, @size())
}

// The first `count` keys have the numbers and hashes that they had in `earlier`.
internal spec fn Keys.keeps(self, earlier: Keys<K>, count: Int) -> Bool {
  count <= min(@size(), earlier.size()) and every at in 0..count {
    identical(@by_number[at], earlier.by_number[at]) and @hashes[at] == earlier.hashes[at]
  }
}

internal fn Keys.new() -> Keys<K> {
  claim result.is_valid() and result.size() == 0

  Keys {}
}

internal fn Keys.size(self) -> Size { @by_number.size }

internal inline fn Keys.number_of(self, key: K, hash: u32) -> u32? {
  claim if @is_valid() and result is some(number) { number < @size() and @by_number[number] == key }
  claim if @is_valid() {
    every number in 0..@size() {
      if @by_number[number] == key and @hashes[number] == hash { result == u32(number) }
    }
  }

  if @buckets.is_empty() { return none }

  at = @bucket_of(hash)

  // A key with this hash is either in that bucket or in `colliding`.
  proof if @is_valid() { search_finds_first(@buckets, @hashes, @size(), hash, at) }
  content = @buckets[at]
  if content == 0 { return none }
  if @by_number[content - 1] == key { content - 1 } else { @colliding.get(key) }
}

// For a key that isn't here, returns the number that `add` would give it.
internal fn Keys.number_or_next(self, key: K, hash: u32) -> u32 {
  @number_of(key, hash) else u32(@size())
}

// Adds a key that isn't here yet, and returns its number.
internal fn Keys.add(edit self, key: K, hash: u32) -> u32 {
  claim result == old @size()
  claim @by_number == old @by_number + [key] and @hashes == old @hashes + [hash]
  claim if (old self).is_valid() and not (old @by_number).has(key) { @is_valid() }

  spec was_valid = @is_valid()
  number = u32(@size())
  if @size() * buckets_per_key >= @buckets.size {
    @buckets = List.filled(max(min_bucket_count, 2 * @buckets.size), u32(0))
    for earlier in 0..number {
      invariant if was_valid { is_table(@buckets, @hashes, earlier) }

      _ = @claim_bucket(earlier)
    }
  }

  @by_number.push(key)
  @hashes.push(hash)
  if not @claim_bucket(number) { @colliding[key] = number }
  number
}

// Puts a key in the table, unless one with the same hash is there.
fn Keys.claim_bucket(edit self, number: u32) -> Bool {
  claim if is_table(old @buckets, @hashes, number) {
    is_table(@buckets, @hashes, number + 1) and result == is_first(@hashes, number)
  }

  at = @bucket_of(@hashes[number])

  if @buckets[at] != 0 { return false }

  @buckets[at] = number + 1
  true
}

// Forgets all but the first `size` keys. A search only passes over keys that are older than the one
// it finds, so emptying the buckets of the newest ones first cuts no search short.
internal fn Keys.truncate(edit self, size: Size) {
  claim if size <= old @size() { @size() == size and @keeps(old self, size) }
  claim if size <= old @size() and (old self).is_valid() { @is_valid() }

  spec was_valid = @is_valid() and size <= @size()
  for number in reverse size..@size() {
    invariant if was_valid { is_table(@buckets, @hashes, number) }
    invariant if was_valid { lists_collisions(@colliding, @by_number, @hashes, number) }

    at = @bucket_of(@hashes[number])

    if @buckets[at] == number + 1 {
      @buckets[at] = 0
    } else {
      _ = @colliding.swap_remove(@by_number[number])
    }
  }

  @by_number.truncate(size)
  @hashes.truncate(size)
}

// Returns the bucket that has this hash, or else the empty one where it would go.
inline fn Keys.bucket_of(self, hash: u32) -> Int {
  claim search_ends_at(@buckets, @hashes, hash, result)

  // However many keys there are, and whatever their hashes, a search is short.
  claim cost.steps() <= 16

  var at = first_bucket(hash, @buckets.size)
  while @buckets[at] != 0 and @hashes[@buckets[at] - 1] != hash {
    invariant search_reaches(@buckets, @hashes, hash, at)

    at = if at + 1 == @buckets.size { 0 } else { at + 1 }
  }

  at
}

// The multiplication spreads out hashes that differ in only a few bits.
inline fn first_bucket(hash: u32, bucket_count: Size) -> Int {
  Int((u64(hash) *% 0x9e37_79b9_7f4a_7c15).mul_high(u64(bucket_count)))
}
