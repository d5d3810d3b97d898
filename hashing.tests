test "every byte of a text of any size affects its hash" {
  var seen = Set<u32>(), count = 0
  for size in 0..70 {
    var bytes = List.filled(size, u8('a'))
    seen.add(of_bytes(bytes))
    for at in 0..size {
      bytes[at] = 'b'
      seen.add(of_bytes(bytes))
      bytes[at] = 'a'
    }

    count += 1 + size
  }

  expect seen.size == count
}

test "names that differ only in a number are spread evenly at each level of the trie" {
  stem = each("", "x", "local_", "a_rather_long_name_for_a_variable_")
  hashes = List.filled_by(3200, n => of_bytes("{stem}{n}".bytes))
  for shift in 0..30 by 5 {
    var counts = [0; 32]
    for hash in hashes { counts[(hash >> shift) & 31] += 1 }
    expect counts.all(count => 55 < count < 145)
  }
}
