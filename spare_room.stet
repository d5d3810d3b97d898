// When the room of what has been dropped is given back.
//
// Freeing room moves all that's kept. So keys, values, names and nodes wait until most of theirs is
// unused, and by then as much has been dropped as has to be moved.
//
// A key's list of values needs more than that. Batches and rewinds often add a value and drop it
// again, and if that doubled the list's room, each drop would free it for the next put to allocate.
// - A long list is left an eighth of its size as headroom when it's shrunk.
// - A short list gets none. One value may be large, and a spare place for every key would add up.
//   Instead it may stay loose, which means unshrunk, until another key needs its place among the
//   `LooseKeys`. It's usually the same few keys that are retried, and a fixed number of short lists
//   can only waste a fixed amount.

import ./slots { absent }

// A list that has fewer items than this is short.
const items_per_headroom = 8

const max_loose_keys = 16

// `negligible` is how much unused room is never worth freeing.
internal inline fn is_mostly_unused(used: Int, room: Int, negligible: Int = 0) -> Bool {
  room > 2 * used + negligible
}

internal inline fn headroom(size: Size) -> Size { size / items_per_headroom }

// Whether a list is short, and has no more room than its next push could need.
internal inline fn may_stay_loose(size: Size, room: Size) -> Bool {
  size < items_per_headroom and room <= max(2 * size, 1)
}

// The keys whose lists may be loose. Each can only be in the place that its number picks, and the
// other places hold `absent`. There are no places until one is needed, so a new store is cheap.
internal type LooseKeys { places: List<u32> = [] }

internal fn LooseKeys.new() -> LooseKeys { LooseKeys {} }

// Returns the key that has to make way for this one, and whose list is now to be trimmed.
internal inline fn LooseKeys.add(edit self, key_number: u32) -> u32? {
  if @places.is_empty() { @places = List.filled(max_loose_keys, absent) }
  earlier = replace(edit @places[key_number % max_loose_keys], key_number)
  if earlier == key_number or earlier == absent { none } else { earlier }
}

// This is for a key that's dropped, whose number will go to another.
internal inline fn LooseKeys.remove(edit self, key_number: Size) {
  place = key_number % max_loose_keys
  if @places.get(place) is some(key) and key == key_number { @places[place] = absent }
}
