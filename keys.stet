// Holds each key that a store has seen once, and numbers them from 0. The trie, the values and a
// history know keys only by those numbers. The store hashes a key before it comes here, and an edit
// usually finds its key without this table, by comparing it with the entry in `Store.locate`.

import ./renumbering { Renumbering }
import ./slots { absent }
import ./spare_room { is_mostly_unused }

part proofs/keys

const min_bucket_count = 16

// With three buckets in four empty, nearly every search ends at the first one that it tries.
const buckets_per_key = 4

// A search gives up after this many buckets. With a good hash, about one key in 20,000 needs more.
const max_probes = 8

// `buckets` is a hash table with linear probing. Each holds a key's number plus 1, or else 0. It
// has only the first key with each hash, and only if that's within `max_probes` of where its search
// starts. The others are in `colliding`. Keys stay after they're removed from a version, so
// searching those one by one would get slower all through a run.
//
// A key stays in `colliding` even if a new table has a bucket for it. It may be of any size, and so
// is hashed and copied for that Map at most once.
internal type Keys<K: Key + Copy + Owned> {
  internal readonly by_number: List<K> = [],
  internal readonly hashes: List<u32> = [],
  buckets: List<u32> = [],
  colliding: Map<K, u32> = Map(),
  peak: Size = 0,  // The most keys that `renumber` has seen since it last freed their room.
}
  claim @hashes.size == @by_number.size <= 1 << 32

// No key is here twice, and each is in the table or in `colliding`.
internal spec fn Keys.is_valid(self) -> Bool { @are_numbered() and @has_first(@size()) }

spec fn Keys.are_numbered(self) -> Bool {
  @are_distinct() and has_numbers(@colliding, @by_number, @size())
}

spec fn Keys.are_distinct(self) -> Bool {
  every later in 0..@size() {
    every at in 0..later { @by_number[at] != @by_number[later] }
  }
}

// The table and `colliding` have the first `count` keys between them.
spec fn Keys.has_first(self, count: Int) -> Bool {
  is_table(@buckets, @hashes, count) and lists_collisions(@colliding, @by_number, @buckets, count)
}

// The first `count` keys have the numbers and hashes that they had in `earlier`.
internal spec fn Keys.keeps(self, earlier: Keys<K>, count: Int) -> Bool {
  count <= min(@size(), earlier.size()) and every at in 0..count {
    identical(@by_number[at], earlier.by_number[at]) and @hashes[at] == earlier.hashes[at]
  }
}

internal fn Keys.new() -> Keys<K> {
  claim result.is_valid() and result.size() == 0

  Keys {}
}

internal fn Keys.size(self) -> Size { @by_number.size }

internal inline fn Keys.number_of(self, key: K, hash: u32) -> u32? {
  claim if @is_valid() and result is some(number) { number < @size() and @by_number[number] == key }
  claim if @is_valid() {
    every number in 0..@size() {
      if @by_number[number] == key and @hashes[number] == hash { result == u32(number) }
    }
  }

  if @buckets.is_empty() { return none }

  at = @bucket_of(hash) else return @colliding.get(key)
  content = @buckets[at]
  if content == 0 { return none }
  if @by_number[content - 1] == key { content - 1 } else { @colliding.get(key) }
}

// For a key that isn't here, returns the number that `add` would give it.
internal fn Keys.number_or_next(self, key: K, hash: u32) -> u32 {
  @number_of(key, hash) else u32(@size())
}

// Adds a key that isn't here yet, and returns its number.
internal fn Keys.add(edit self, key: K, hash: u32) -> u32 {
  claim result == old @size()
  claim @by_number == old @by_number + [key] and @hashes == old @hashes + [hash]
  claim if (old self).is_valid() and not (old @by_number).has(key) { @is_valid() }

  number = u32(@size())
  if @size() * buckets_per_key >= @buckets.size { @rebuild() }

  @by_number.push(key)
  @hashes.push(hash)
  @place(number, false)
  number
}

// Puts all the keys in a new table, which has room for as many again.
fn Keys.rebuild(edit self) {
  spec is_fair = (old self).are_numbered()
  claim if is_fair { @is_valid() }

  var are_colliding = List.filled(@size(), false)
  for _, number in @colliding {
    invariant if is_fair {
      every at, key in @by_number { not are_colliding[at] or @colliding.has(key) }
    }

    are_colliding[number] = true
  }

  @buckets = List.filled(max(min_bucket_count, 2 * buckets_per_key * @size()), u32(0))
  for number in 0..@size() {
    // The keys go in oldest first, as they were added, which `truncate` relies on.
    invariant if is_fair { @are_numbered() and @has_first(number) }
    invariant every key, _ in old @colliding { @colliding.has(key) }

    @place(u32(number), are_colliding[number])
  }
}

// Puts the next key in the table, or else in `colliding`, unless it's there already.
fn Keys.place(edit self, number: u32, is_colliding: Bool) {
  spec is_fair = (old self).are_numbered()
    and (old self).has_first(number)
    and (not is_colliding or (old @colliding).has((old @by_number)[number]))
  claim if is_fair { @are_numbered() and @has_first(number + 1) }
  claim every key, _ in old @colliding { @colliding.has(key) }

  if @bucket_of(@hashes[number]) is some(at) and @buckets[at] == 0 {
    @buckets[at] = number + 1
  } else if not is_colliding {
    @colliding[@by_number[number]] = number
  }
}

// Forgets all but the first `size` keys. If that's most of them, their room is freed too.
internal fn Keys.truncate(edit self, size: Size) {
  claim if size <= old @size() { @size() == size and @keeps(old self, size) }
  claim if size <= old @size() and (old self).is_valid() { @is_valid() }

  if is_mostly_unused(size, @size()) {
    @by_number.truncate(size)
    @hashes.truncate(size)
    @colliding.retain((_, number) => number < size)
    @shrink()
    return @rebuild()
  }

  // A search only passes over keys that are older than the one it finds, so emptying the buckets of
  // the newest ones first cuts no search short.
  spec was_valid = @is_valid() and size <= @size()
  for number in reverse size..@size() {
    invariant if was_valid {
      @has_first(number) and has_numbers(@colliding, @by_number, number)
    }

    if @bucket_of(@hashes[number]) is some(at) and @buckets[at] == number + 1 { @buckets[at] = 0 }

    @colliding.swap_remove(@by_number[number])
  }

  @by_number.truncate(size)
  @hashes.truncate(size)
}

// Drops some keys and renumbers the rest, in a time that doesn't depend on how large those are.
internal fn Keys.renumber(edit self, numbers: Renumbering) {
  claim @size() == numbers.key_count

  for at in reverse 0..@colliding.size {
    number = copy @colliding.value_at(at)
    @colliding.value_at(at) = numbers.of_key(number)
    if numbers.of_key(number) == absent { @colliding.swap_remove(@by_number[number]) }
  }

  @peak = max(@peak, @size())
  numbers.rearrange(edit @by_number)
  numbers.rearrange(edit @hashes)
  if is_mostly_unused(@size(), @peak) {
    @shrink()
    @peak = @size()
  }

  @rebuild()
}

fn Keys.shrink(edit self) {
  @by_number.shrink_to_fit()
  @hashes.shrink_to_fit()
  @colliding.shrink_to_fit()
}

// Returns the bucket that has this hash, or else the empty one where it would go. That's none if
// all those that it may go in have other hashes.
inline fn Keys.bucket_of(self, hash: u32) -> Int? {
  claim if result is some(end) {
    search_reaches(@buckets, @hashes, hash, end) and stops_search(@buckets, @hashes, hash, end)
  } else {
    search_gives_up(@buckets, @hashes, hash)
  }

  // However many keys there are, and whatever their hashes, none lies far from where it's sought.
  claim if result is some(end) { 0 <= end - search_start(hash, @buckets.size) < 16 }

  start = first_bucket(hash, @buckets.size - max_probes)
  for at in start..start + max_probes {
    if @buckets[at] == 0 or @hashes[@buckets[at] - 1] == hash { return at }
  }

  none
}

// The multiplication spreads out hashes that differ in only a few bits.
inline fn first_bucket(hash: u32, bucket_count: Size) -> Int {
  Int((u64(hash) *% 0x9e37_79b9_7f4a_7c15).mul_high(u64(bucket_count)))
}
