// When the room of what has been dropped is given back.
//
// Freeing room moves all that's kept. So everything in this package waits until most of its room is
// unused, and by then as much has been dropped as has to be moved.

// `negligible` is how much unused room is never worth freeing.
internal inline fn is_mostly_unused(used: Int, room: Int, negligible: Int = 0) -> Bool {
  room > 2 * used + negligible
}
