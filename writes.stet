// One key's values, numbered in the order that they were written, and dropped from either end.
//
// A value may own any amount of memory, and there's no way to ask how much. So a cut frees its
// values at once, and doesn't leave them to be counted up and freed in bulk, as nodes are.

import ./stack { Stack }

// The values that come just before number `end`. They're newest first, so the oldest can be popped.
type Older<V: Owned> { reversed: Stack<V>, end: Size }

// Until a value is forgotten, `newer` has them all. `all` still has the forgotten ones.
internal type Writes<V: Owned> {
  newer: Stack<V> = Stack.new(),
  older: Box<Older<V>>? = none,
  internal readonly all: ProofOnly<List<V>> = proof_only([]),
}
  claim @all.size == @start() + @newer.items.size
  claim every at, value in @newer.items { identical(value, @all[@start() + at]) }
  claim if @older is some(older) {
    older.reversed.items.size <= older.end
      and every at, value in older.reversed.items { identical(value, @all[older.end - 1 - at]) }
  }

internal fn Writes.new() -> Writes<V> { Writes {} }

// The number of the first value in `newer`.
inline fn Writes.start(self) -> Size { @older?.end else 0 }

inline fn Writes.forgotten_count(self) -> Int { @start() - (@older?.reversed.items.size else 0) }

// The number of the oldest value that's still stored, if there is one.
internal fn Writes.first(self) -> u32? {
  first = @forgotten_count()
  if first < @end() { u32(first) } else { none }
}

// The number that the next value will get.
internal inline fn Writes.end(self) -> Int { @start() + @newer.items.size }

internal inline fn Writes.get(self, number: Int) -> read V {
  claim identical(some(result), @all.get(number))

  older = @older else return @newer.items[number]
  if number < older.end {
    older.reversed.items[older.end - 1 - number]
  } else {
    @newer.items[number - older.end]
  }
}

// `number` may be out of range.
internal inline fn Writes.prefetch(self, number: Int) { @newer.items.prefetch(number - @start()) }

internal inline fn Writes.push(edit self, take value: V) {
  claim identical(@all, old @all + [value])

  @all = proof_only(@all + [value])
  @newer.push(value)
}

// When one list runs out, it takes half of the other, so cuts at alternate ends stay cheap.
internal inline fn Writes.drop_newest(edit self) {
  claim old @all.size > 0 and identical(@all, (old @all)[..old @all.size - 1])

  if @newer.items.is_empty() { @refill_newer() }
  _ = @newer.pop() else panic("a value that's dropped is still stored")
  @all = proof_only(@all[..@all.size - 1])
}

// Gives back the room of the values that `drop_newest` has dropped.
internal inline fn Writes.trim(edit self) { @newer.trim() }

internal inline fn Writes.may_stay_loose(self) -> Bool { @newer.may_stay_loose() }

fn Writes.refill_newer(edit self) {
  require @newer.items.is_empty()

  edit older = @older else return
  @newer = older.reversed.take_bottom()
  older.end -= @newer.items.size
}

// Frees the oldest value, which has this number. The others keep theirs.
internal inline fn Writes.drop_oldest(edit self, number: Int) {
  claim number == (old self).forgotten_count() and @forgotten_count() == number + 1
  claim identical(@all, old @all)

  if @older?.reversed.items.is_empty() else true { @refill_older() }
  edit older = @older else panic("it has just been filled")
  if number != older.end - older.reversed.items.size {
    panic("a key's values are dropped in order")
  }

  _ = older.reversed.pop() else panic("a value that's dropped is still stored")
  older.reversed.trim()
}

// Numbers the values that are still stored from 0. One list is quicker to read than two, so they're
// joined if this key has had enough values forgotten to pay for moving the rest.
internal fn Writes.renumber(edit self) {
  Older { reversed, end } = take (@older.take() else return).value
  forgotten = end - reversed.items.size
  @all = proof_only(@all[forgotten..])
  if reversed.items.is_empty() { return }

  if reversed.items.size + @newer.items.size <= 2 * forgotten {
    @newer.add_bottom(reversed)
  } else {
    @older = Box.of(Older { end: reversed.items.size, reversed })
  }
}

fn Writes.refill_older(edit self) {
  start = @start()
  reversed = @newer.take_bottom()
  refilled = Older { end: start + reversed.items.size, reversed }
  if edit @older is some(older) { older.value = refilled } else { @older = Box.of(refilled) }
}
