test "the kept keys are numbered from 0, and no more of them move than are dropped" (
  are_kept: List<Bool>,
) {
  numbers = Renumbering.new(are_kept.map(is_kept => if is_kept { 5 } else { absent }))
  var keys = List.filled_by(are_kept.size, key => u32(key))
  kept = keys.filter(key => are_kept[key])
  numbers.rearrange(edit keys)
  expect keys.sorted() == kept
  expect kept.count(key => numbers.of_key(key) != key) <= are_kept.size - kept.size
  for number, key in keys {
    expect numbers.of_edit(Edit { key_number: key, before: absent, after: 7 })
      == Edit { key_number: u32(number), before: absent, after: 2 }
  }
}
