import ./test/support/hashings { Hashing, hash_by }

type Crowding = Hashing where it is :crowded | :clustered

type Step = add(u8) | forget(u8)

test "keys are numbered as a list would number them" (hashing: Crowding, steps: List<Step>) {
  var keys = Keys<u8>.new(), model = List<u8>()
  for step in steps {
    match step {
      :add(key) => if not model.has(key) {
        expect keys.add(key, hash_by(key, hashing)) == model.size
        model.push(key)
      }
      :forget(count) => {
        model.truncate(max(model.size - count % 4, 0))
        keys.truncate(model.size)
      }
    }
  }

  expect keys.by_number == model
  for key in 0..=u8.max_value() {
    expect keys.number_of(key, hash_by(key, hashing)).map(number => Int(number)) == model.find(key)
  }
}

test "keys from before the table grew are still found once the later ones are forgotten" {
  hashing = each(Hashing.crowded, :clustered)
  var keys = Keys<u8>.new()
  for key in 0..u8(200) { _ = keys.add(key, hash_by(key, hashing)) }
  kept = each(0, 3, 100)
  keys.truncate(kept)
  for key in 0..u8(200) {
    expect keys.number_of(key, hash_by(key, hashing)) == if key < kept { u32(key) } else { none }
  }

  expect keys.buckets.count(bucket => bucket != 0) + keys.colliding.size == kept
}

test "a key that has collided is found in each later table, until it's forgotten" {
  var keys = Keys<u32>.new(), hash = u32(0)
  while keys.colliding.is_empty() {
    if first_bucket(hash, 16) == 0 { _ = keys.add(hash, hash) }
    hash += 1
  }

  (number, key) = (u32(keys.size() - 1), hash - 1)
  for later in hash..hash + 1000 { _ = keys.add(later, later) }
  expect keys.buckets.has(number + 1) and keys.number_of(key, key) == number
  keys.truncate(number + 10)
  expect keys.number_of(key, key) == number
  keys.truncate(number)
  expect keys.number_of(key, key) is none and keys.colliding.is_empty()
}

// The hashes are chosen so that every search starts in one small part of the table, as someone who
// had read this code could choose them. Searches that passed each other would run out of time.
test "keys that crowd any part of the table are quick to add, find and forget" {
  part = each(0, 7, 15)
  var keys = Keys<u32>.new(), hash = u32(0)
  while keys.size() < 200_000 {
    if first_bucket(hash, 16) == part { _ = keys.add(hash, hash) }
    hash += 1
  }

  for number, key in keys.by_number { expect keys.number_of(key, key) == u32(number) }
  forgotten = copy keys.by_number[100_000..]
  keys.truncate(100_000)
  expect forgotten.all(key => keys.number_of(key, key) is none)
}
