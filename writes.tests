type Call = push(u8) | drop_newest | drop_oldest | trim | renumber

test "values keep their numbers, whichever end they're dropped from" (calls: List<Call>) {
  var writes = Writes<Text>.new(), plain = List<Text>(), first = 0
  for index, call in calls {
    match call {
      :push(count) => for n in 0..count % 5 {
        writes.push("{index}.{n}")
        plain.push("{index}.{n}")
      }
      :drop_newest => if first < plain.size {
        writes.drop_newest()
        plain.pop()
      }
      :drop_oldest => if first < plain.size {
        writes.drop_oldest(first)
        first += 1
      }
      :trim => writes.trim()
      :renumber => {
        writes.renumber()
        plain.remove_range(0, first)
        first = 0
      }
    }

    expect writes.end() == plain.size
    expect writes.first() == if first < plain.size { u32(first) } else { none }
    expect writes.newer.items.size + (writes.older?.reversed.items.size else 0)
      == plain.size - first
    for number in first..plain.size { expect writes.get(number) == plain[number] }
  }
}
