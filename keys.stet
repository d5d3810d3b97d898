// Holds each key that a store has seen once, and numbers them from 0. The rest of the package works
// with those numbers, so a call hashes and compares its key only here.

import hint

const min_bucket_count = 16

// With three buckets in four empty, nearly every search ends at the first one that it tries.
const buckets_per_key = 4

// `buckets` is a hash table with linear probing. Each holds a key's number plus 1, or else 0.
internal type Keys<K: Key + Copy + Owned> {
  internal readonly by_number: List<K> = [],
  internal readonly hashes: List<u32> = [],
  buckets: List<u32> = [],
}

internal fn Keys.new() -> Keys<K> { Keys {} }

internal fn Keys.size(self) -> Size { @by_number.size }

internal inline fn Keys.number_of(self, key: K, hash: u32) -> u32? {
  if @buckets.is_empty() { return none }

  var at = @first_bucket(hash)
  while @buckets[at] != 0 {
    number = @buckets[at] - 1
    if @hashes[number] == hash and @by_number[number] == key { return number }
    at = @bucket_after(at)
  }

  none
}

// For a key that isn't here, returns the number that `add` would give it.
internal fn Keys.number_or_next(self, key: K, hash: u32) -> u32 {
  hint.no_inline()
  @number_of(key, hash) else u32(@size())
}

// Adds a key that isn't here yet, and returns its number.
internal fn Keys.add(edit self, key: K, hash: u32) -> u32 {
  hint.no_inline()
  number = u32(@size())
  if @size() * buckets_per_key >= @buckets.size {
    @buckets = List.filled(max(min_bucket_count, 2 * @buckets.size), u32(0))
    for earlier in 0..number { @buckets[@bucket_with(@hashes[earlier], 0)] = earlier + 1 }
  }

  @by_number.push(key)
  @hashes.push(hash)
  @buckets[@bucket_with(hash, 0)] = number + 1
  number
}

// Forgets all but the first `size` keys. A search only passes over keys that are older than the one
// it finds, so emptying the buckets of the newest ones first cuts no search short.
internal fn Keys.truncate(edit self, size: Size) {
  for number in reverse size..@size() {
    @buckets[@bucket_with(@hashes[number], u32(number + 1))] = 0
  }

  @by_number.truncate(size)
  @hashes.truncate(size)
}

// Returns the first bucket that holds `content`, among those that a search for `hash` tries.
fn Keys.bucket_with(self, hash: u32, content: u32) -> Int {
  var at = @first_bucket(hash)
  while @buckets[at] != content { at = @bucket_after(at) }
  at
}

// The multiplication spreads out hashes that differ in only a few bits.
fn Keys.first_bucket(self, hash: u32) -> Int {
  Int((u64(hash) *% 0x9e37_79b9_7f4a_7c15).mul_high(u64(@buckets.size)))
}

fn Keys.bucket_after(self, at: Int) -> Int {
  if at + 1 == @buckets.size { 0 } else { at + 1 }
}
