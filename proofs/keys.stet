// What makes the table of keys right.

part of keys

spec fn search_start(hash: u32, bucket_count: Int) -> Int {
  opaque
  if max_probes <= bucket_count <= 1 << 56 {
    first_bucket(hash, bucket_count - max_probes)
  } else {
    0
  }
}

// The bucket is empty, or has this hash.
spec fn stops_search(buckets: [u32], hashes: [u32], hash: u32, at: Int) -> Bool {
  buckets.get(at) is some(content) and (content == 0 or hashes.get(content - 1) == hash)
}

// `end` is within a search's reach, and each bucket that's searched before it has some other hash.
spec fn search_reaches(buckets: [u32], hashes: [u32], hash: u32, end: Int) -> Bool {
  start = search_start(hash, buckets.size)
  0 <= start <= end < min(start + max_probes, buckets.size)
    and every at in start..end { not stops_search(buckets, hashes, hash, at) }
}

spec fn search_gives_up(buckets: [u32], hashes: [u32], hash: u32) -> Bool {
  start = search_start(hash, buckets.size)
  every at in start..start + max_probes { not stops_search(buckets, hashes, hash, at) }
}

// `buckets` is the table of the first `count` keys. A search for one of them meets no empty bucket
// and no newer key, and it ends at the key's own bucket if the key has one.
spec fn is_table(buckets: [u32], hashes: [u32], count: Int) -> Bool {
  0 <= count <= hashes.size
    and (count == 0 or buckets.size > 0)
    and (every at, content in buckets {
      content == 0
        or (content <= count and search_reaches(buckets, hashes, hashes[content - 1], at))
    })
    and every number in 0..count {
      every at, content in buckets {
        if search_reaches(buckets, hashes, hashes[number], at) { 0 < content <= number + 1 }
      }
    }
}

// `colliding` has all those of the first `count` keys that aren't in the table.
spec fn lists_collisions<K: Key + Copy + Owned>(
  colliding: Map<K, u32>,
  keys: [K],
  buckets: [u32],
  count: Int,
) -> Bool {
  count <= keys.size and every number in 0..count {
    colliding.has(keys[number]) or any content in buckets { content == number + 1 }
  }
}

// `colliding` has none but the first `count` keys, and gives each its own number.
spec fn has_numbers<K: Key + Copy + Owned>(colliding: Map<K, u32>, keys: [K], count: Int) -> Bool {
  count <= keys.size and every key, number in colliding { number < count and keys[number] == key }
}
