type Call = add(u8) | remove(u8)

test "no more than 16 keys are loose, and one that's removed is never returned" (
  calls: List<Call>,
) {
  var keys = LooseKeys.new(), loose = Set<u32>()
  for call in calls {
    match call {
      :add(count) => for key in u32(count / 2)..u32(count) {
        if keys.add(key) is some(other) {
          expect other != key and loose.has(other)
          loose.swap_remove(other)
        }

        loose.add(key)
        expect loose.size <= 16
      }
      :remove(key) => {
        keys.remove(key)
        loose.swap_remove(key)
      }
    }
  }
}

test "a key that's retried keeps its place" {
  var keys = LooseKeys.new()
  for _ in 0..2 {
    for key in 100..u32(116) { expect keys.add(key) is none }
  }
}
