// A list that can give back the room of what's been popped.
//
// A List keeps its room, and for a value such as an array, that room is all of the value's memory.
// There's no way to ask how large a type is, so this goes by the count of items.

import ./spare_room { headroom, is_mostly_unused }

// `room` is how many items have been reserved for, which a List doesn't tell.
internal type Stack<T: Owned> { internal readonly items: List<T> = [], room: Size = 0 }

internal fn Stack.new() -> Stack<T> { Stack {} }

internal inline fn Stack.push(edit self, take item: T) {
  if @items.size == @room { @reserve(max(@items.size, 1)) }  // Many keys are only written once.
  @items.push(item)
}

internal inline fn Stack.pop(edit self) -> T? { @items.pop() }

// The extra place makes exactly half count as most, so that undoing the push that doubled the room
// gives it back.
internal inline fn Stack.trim(edit self) {
  if is_mostly_unused(@items.size, @room + 1) { @shrink() }
}

fn Stack.shrink(edit self) {
  @items.shrink_to_fit()
  @reserve(headroom(@items.size))
}

internal inline fn Stack.may_stay_loose(self) -> Bool {
  spare_room.may_stay_loose(@items.size, @room)
}

fn Stack.reserve(edit self, more: Size) {
  if more > 0 { @items.reserve_exact(more) }
  @room = @items.size + more
}

// Removes the lower half, rounded up, and returns it upside down.
internal fn Stack.take_bottom(edit self) -> Stack<T> {
  top = @items.split_off(@items.size.ceil_div(2))
  var bottom = replace(edit self, Stack { room: top.size, items: top })
  bottom.items.reverse()
  bottom
}

// Undoes `take_bottom`.
internal fn Stack.add_bottom(edit self, take bottom: Stack<T>) {
  top = replace(edit self, bottom)
  @items.reverse()
  @items.reserve_exact(top.items.size)
  @items.append(top.items)
  @room = max(@room, @items.size)
}
