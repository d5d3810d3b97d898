// A store that's full when its nodes take up this many words.
internal fn small_store(capacity: Size) -> Store<Int, Int> {
  var store = Store<Int, Int>.new(hash_int)
  store.capacity = capacity
  store
}
