// One key's values, numbered in the order that they were written, and dropped from either end.
//
// A value may own any amount of memory, and there's no way to ask how much. So a cut frees its
// values at once, and doesn't leave them to be counted up and freed in bulk, as nodes are.

// The values that come just before number `end`. They're newest first, so the oldest can be popped.
type Older<V: Owned> { reversed: List<V>, end: Size }

// Until a value is forgotten, `newer` has them all. `all` still has the forgotten ones.
internal type Writes<V: Owned> {
  newer: List<V> = [],
  older: Box<Older<V>>? = none,
  internal readonly all: ProofOnly<List<V>> = proof_only([]),
}
  claim @all.size == @start() + @newer.size
  claim every at, value in @newer { identical(value, @all[@start() + at]) }
  claim if @older is some(older) {
    older.reversed.size <= older.end
      and every at, value in older.reversed { identical(value, @all[older.end - 1 - at]) }
  }

internal fn Writes.new() -> Writes<V> { Writes {} }

// The number of the first value in `newer`.
inline fn Writes.start(self) -> Size { @older?.end else 0 }

// The number that the next value will get.
internal inline fn Writes.end(self) -> Int { @start() + @newer.size }

internal inline fn Writes.get(self, number: Int) -> read V {
  claim identical(some(result), @all.get(number))

  older = @older else return @newer[number]
  if number < older.end {
    older.reversed[older.end - 1 - number]
  } else {
    @newer[number - older.end]
  }
}

// `number` may be out of range.
internal inline fn Writes.prefetch(self, number: Int) { @newer.prefetch(number - @start()) }

internal inline fn Writes.push(edit self, take value: V) {
  claim identical(@all, old @all + [value])

  @all = proof_only(@all + [value])
  if @newer.is_empty() { @newer.reserve_exact(1) }  // Many keys are only written once.
  @newer.push(value)
}

// When one list runs out, it takes half of the other, so cuts at alternate ends stay cheap.
internal inline fn Writes.drop_newest(edit self) {
  claim old @all.size > 0 and identical(@all, (old @all)[..old @all.size - 1])

  if @newer.is_empty() { @refill_newer() }
  _ = @newer.pop() else panic("a value that's dropped is still stored")
  @all = proof_only(@all[..@all.size - 1])
}

fn Writes.refill_newer(edit self) {
  require @newer.is_empty()

  edit older = @older else return
  rest = older.reversed.split_off(older.reversed.size.ceil_div(2))
  @newer = replace(edit older.reversed, rest)
  @newer.reverse()
  older.end -= @newer.size
}

// Removes the oldest value, which has this number. The others keep theirs.
internal inline fn Writes.take_oldest(edit self, number: Int) -> V {
  claim identical(some(result), @all.get(number))

  if @older?.reversed.is_empty() else true { @refill_older() }
  edit older = @older else panic("it has just been filled")
  if number != older.end - older.reversed.size { panic("a key's values are taken in order") }
  older.reversed.pop() else panic("a value that's taken is still stored")
}

fn Writes.refill_older(edit self) {
  start = @start()
  rest = @newer.split_off(@newer.size.ceil_div(2))
  var reversed = replace(edit @newer, rest)
  reversed.reverse()
  @older = Box.of(Older { end: start + reversed.size, reversed })
}
