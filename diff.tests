import ./slots { Digit, Entry }

test "two nodes differ at the digits where their slots do" (
  common: List<(Digit, Slot)>,
  extra: List<(Digit, Slot)>,
) {
  var first = Unpacked {}
  for (digit, slot) in common { first.set(digit, slot) }

  // The second has other slots, and the third has the same bitmaps as the first.
  var second = first, third = first
  for (digit, slot) in extra {
    second.set(digit, slot)
    if third.slot(digit) is :entry(_) { third.set(digit, :entry(Entry(u64(digit)))) }
  }

  for other in [second, third] {
    differing = differing_digits(first, other)
    for digit in 0..32 {
      expect slots.has_digit(differing, digit) == (first.slot(digit) != other.slot(digit))
    }
  }
}
