// What makes the table of keys right.

part of keys

spec fn search_start(hash: u32, bucket_count: Int) -> Int {
  opaque
  if 0 <= bucket_count <= 1 << 48 { first_bucket(hash, bucket_count) } else { 0 }
}

// Whether a search that goes from `start` to `end`, and may wrap around, passes over `at`.
spec fn is_passed(start: Int, end: Int, at: Int) -> Bool {
  if start <= end { start <= at < end } else { at >= start or at < end }
}

spec fn hash_in(buckets: [u32], hashes: [u32], at: Int) -> u32? {
  hashes.get((buckets.get(at) else 0) - 1)
}

// Each bucket that's searched before `end` has some other hash.
spec fn search_reaches(buckets: [u32], hashes: [u32], hash: u32, end: Int) -> Bool {
  every at in 0..buckets.size {
    if is_passed(search_start(hash, buckets.size), end, at) {
      buckets[at] != 0 and hash_in(buckets, hashes, at) != hash
    }
  }
}

spec fn search_ends_at(buckets: [u32], hashes: [u32], hash: u32, end: Int) -> Bool {
  0 <= end < buckets.size
    and search_reaches(buckets, hashes, hash, end)
    and (buckets[end] == 0 or hash_in(buckets, hashes, end) == hash)
}

// No older key has this one's hash.
spec fn is_first(hashes: [u32], number: Int) -> Bool {
  0 <= number < hashes.size and every older in 0..number { hashes[older] != hashes[number] }
}

// The key in bucket `end` is the first with its hash, and only older keys are searched before it.
spec fn is_well_placed(buckets: [u32], hashes: [u32], end: Int) -> Bool {
  0 <= end < buckets.size and is_first(hashes, buckets[end] - 1) and every at in 0..buckets.size {
    if is_passed(search_start(hashes[buckets[end] - 1], buckets.size), end, at) {
      0 < buckets[at] < buckets[end]
    }
  }
}

// `buckets` is the table of the first `count` keys.
spec fn is_table(buckets: [u32], hashes: [u32], count: Int) -> Bool {
  0 <= count <= hashes.size
    and (every at in 0..buckets.size {
      buckets[at] <= count and (buckets[at] == 0 or is_well_placed(buckets, hashes, at))
    })
    and every number in 0..count {
      any at in 0..buckets.size { hash_in(buckets, hashes, at) == hashes[number] }
    }
}

// `colliding` has just those of the first `count` keys that aren't the first with their hash.
spec fn lists_collisions<K: Key + Copy + Owned>(
  colliding: Map<K, u32>,
  keys: [K],
  hashes: [u32],
  count: Int,
) -> Bool {
  count <= keys.size
    and (every key, number in colliding {
      number < count and keys[number] == key and not is_first(hashes, number)
    })
    and every number in 0..count { is_first(hashes, number) or colliding.has(keys[number]) }
}

// A search ends at the first key with its hash, if there's any.
proof fn search_finds_first(buckets: [u32], hashes: [u32], count: Int, hash: u32, end: Int) {
  require is_table(buckets, hashes, count), search_ends_at(buckets, hashes, hash, end)
  claim every number in 0..count {
    if hashes[number] == hash { 0 < buckets[end] <= number + 1 }
  }
}
