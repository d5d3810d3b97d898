// The trie itself, which knows keys and values only by their numbers.
//
// An entry's place is given by a 64-bit path, which is read five bits at a time from the low end.
// The low half is the key's hash, and the high half is the key's number. So keys with identical
// hashes still have different paths, and need no special kind of node.
//
// Edits are made in place, in drafts, which are unpacked copies of the nodes that they pass
// through. Sealing then stores a new node for each draft that changed. The drafts are kept
// afterward, so an edit to the newest version finds its path already unpacked.

import ./nodes { Nodes }
import ./patches { Patches }
import ./slots {
  Digit, Entry, Node, Slot, Unpacked, bit_of, digit_bits, empty_node, has_digit, slot_count,
}
import ./subtrees { digit_on, found_under, full_path, is_placed }

internal const hash_bits = 32
internal const max_levels = 13

// The digits before this shift come from the hash alone.
const first_numbered_shift = hash_bits / digit_bits * digit_bits

// About 3 MB of them. If a seal leaves more, they're all dropped.
const max_kept_drafts = 8192

// The high half of a child's word is the number of the child's own draft, or 0 if it has none.
type Draft {
  origin: Node = empty_node,  // The sealed node that it was, before `patches`.
  patches: Patches = Patches {},
  waiting: u32 = 0,  // The digits of the children that have to be sealed before it is.
  sealed_at: Int = long_ago,  // The trie's `seal_count` when this draft made `origin`, if it did.
  place: Place = Place { draft: root_draft, digit: 0 },  // Where it is in its parent.
  shift: u8 = 0,  // How many bits of a path lie above it.
  node: Unpacked = Unpacked {},
}

// One slot of one draft.
internal data Place { draft: u32, digit: u8 } where digit < slots.slot_count

const long_ago = -1_000_000
const root_draft: u32 = 0

// The trie doesn't store paths, so its calls take `path_of`, which gives a key number's path.
internal type Trie {
  internal readonly nodes: Nodes,
  drafts: List<Draft> = [],
  spare_drafts: List<u32> = [],   // The numbers of those that were folded away.
  edited_drafts: List<u32> = [],  // Where the next seal starts, on its way up.
  seal_count: Int = 0,
  internal readonly hashes: ProofOnly<List<u32>> = proof_only([]),  // Those of the store's keys.
}
  claim every method { @nodes.keeps((old self).nodes) }

internal spec fn Trie.path_of(self, key_number: Int) -> u64 {
  subtrees.key_path(@hashes, key_number)
}

internal fn Trie.new() -> Trie { Trie { nodes: Nodes.new() } }

internal fn Trie.word_count(self) -> Size { @nodes.word_count() }

internal fn Trie.byte_count(self) -> Int { 8 * @word_count() }

// Whether the numbers of all words would still be below `capacity` after one more edit and a seal.
internal fn Trie.has_room(self, capacity: Size, is_in_batch: Bool) -> Bool {
  unsealed = max_levels + if is_in_batch { @drafts.size } else { 0 }
  @word_count() + unsealed * nodes.max_node_words <= capacity
}

internal fn path(hashes: [u32], key_number: u32) -> u64 {
  (u64(key_number) << hash_bits) | hashes[key_number]
}

internal fn digit_at(path: u64, shift: Int) -> Digit { Int((path >> shift) & 31) }

// There mustn't be any edits that haven't been sealed.
internal fn Trie.find(self, root: Node, key_number: u32, path_of: fn(u32) -> u64) -> Entry? {
  if @is_open_at(root) { return @find_in_drafts(key_number, path_of) }
  @find_below(root, path_of(key_number), key_number, proof_only([]))
}

// `rest` is the part of the key's path that's below `start`, which is at the end of `route`.
fn Trie.find_below(
  self,
  start: Node,
  rest: u64,
  key_number: u32,
  route: ProofOnly<List<Int>>,
) -> Entry? {
  spec whole = @path_of(key_number)
  spec is_fair = route.size < max_levels
    and is_placed(@nodes, @hashes, :child(start), route)
    and rest == whole >> (digit_bits * route.size)
  spec answer = found_under(@nodes, :child(start), route.size, key_number, whole)
  claim if is_fair { result == answer }

  var node = start, path = rest
  spec var passed = route
  loop {
    invariant if is_fair {
      passed.size < max_levels
        and is_placed(@nodes, @hashes, :child(node), passed)
        and path == whole >> (digit_bits * passed.size)
        and found_under(@nodes, :child(node), passed.size, key_number, whole) == answer
    }

    proof if is_fair { subtrees.next_digit(whole, passed.size, path) }
    spec passed += [digit_at(path, 0)]
    match @nodes.slot(node, digit_at(path, 0)) {
      :empty => return none
      :entry(entry) => return if entry.key_number() == key_number { entry } else { none }
      :child(child) => node = child
    }

    path >>= digit_bits
  }
}

// Begins the edits to a root. They end with `seal` or `abandon`.
internal inline fn Trie.open(edit self, root: Node) {
  if not @is_open_at(root) { @start_again(root) }
}

fn Trie.is_open_at(self, root: Node) -> Bool { @drafts.first()?.origin == root }

fn Trie.start_again(edit self, root: Node) {
  @abandon()
  _ = @add_draft(root, Place { draft: root_draft, digit: 0 }, 0)
}

internal fn Trie.abandon(edit self) {
  @drafts.clear()
  @spare_drafts.clear()
  @edited_drafts.clear()
}

// Like `find`, but sees the edits that haven't been sealed.
internal fn Trie.find_in_drafts(self, key_number: u32, path_of: fn(u32) -> u64) -> Entry? {
  var at = root_draft, path = path_of(key_number)
  loop {
    digit = digit_at(path, 0)
    path >>= digit_bits
    match @drafts[at].node.slot(digit) {
      :empty => return none
      :entry(entry) => return if entry.key_number() == key_number { entry } else { none }
      :child(child) => at = @drafts[at].child_draft(digit)
        else return @find_below(child, path, key_number, proof_only([]))
    }
  }
}

// Returns where a key's path ends, and the entry that's there, which may be another key's. Only
// keys with nearly identical hashes need a number to get there, so that's asked for when it's
// needed.
internal inline fn Trie.locate(edit self, hash: u32, key_number: fn() -> u32) -> (Place, Entry?) {
  var at = root_draft, path = u64(hash), shift = 0
  loop {
    place = Place { draft: at, digit: u8(path & 31) }
    match @drafts[at].node.slot(place.digit) {
      :empty => return (place, none)
      :entry(entry) => return (place, entry)
      :child(_) => at = @drafts[at].child_draft(place.digit) else @add_child_draft(place)
    }

    path >>= digit_bits
    shift += digit_bits
    if shift == first_numbered_shift {
      path |= u64(key_number()) << (hash_bits - first_numbered_shift)
    }
  }
}

// Adds the entry of a key that isn't there, at the place where its path ends.
internal inline fn Trie.insert(edit self, start: Place, entry: Entry, path_of: fn(u32) -> u64) {
  var place = start
  while @drafts[place.draft].node.slot(place.digit) is :entry(other) {
    @set(place, :child(empty_node))
    child = @add_child_draft(place)
    shift = @drafts[child].shift
    @set(
      Place { draft: child, digit: u8(digit_at(path_of(other.key_number()), shift)) },
      :entry(other),
    )
    place = Place { draft: child, digit: u8(digit_at(path_of(entry.key_number()), shift)) }
  }

  @set(place, :entry(entry))
}

// Puts an entry in place of one for the same key.
internal inline fn Trie.rewrite(edit self, place: Place, entry: Entry) {
  @note_edit(place.draft)
  edit draft = @drafts[place.draft]
  is_next = draft.replace_entry(place.digit, entry)
  draft.patches.add(place.digit, is_next and not has_digit(draft.patches.changed, place.digit))
}

// Removes an entry. A child that's down to one entry is folded into that entry, so only a root ever
// holds fewer than two keys.
internal inline fn Trie.remove(edit self, place: Place) {
  @set(place, :empty)

  var at = place.draft
  while at != root_draft and @drafts[at].node.lone_entry() is some(lone) {
    above = @drafts[at].place
    @drafts[at].patches = Patches {}
    @spare_drafts.push(at)
    @set(above, :entry(lone))
    @drafts[above.draft].waiting &= ~bit_of(above.digit)
    at = above.draft
  }
}

inline fn Trie.set(edit self, place: Place, slot: Slot) {
  @note_edit(place.draft)
  edit draft = @drafts[place.draft]
  draft.node.set(place.digit, slot)
  draft.patches.add(place.digit, false)
}

// At a draft's first edit, lists it for the seal, and has the drafts above it wait for it.
inline fn Trie.note_edit(edit self, edited: u32) {
  if @drafts[edited].patches.changed != 0 { return }

  @edited_drafts.push(edited)
  var at = edited
  while at != root_draft {
    above = @drafts[at].place
    @drafts[above.draft].waiting |= bit_of(above.digit)
    at = above.draft
  }
}

// Stores the nodes that have changed, and returns the new root.
internal fn Trie.seal(edit self) -> Node {
  for index in 0..@edited_drafts.size {
    at = @edited_drafts[index]
    edit draft = @drafts[at]
    if draft.waiting != 0 or draft.patches.changed == 0 { continue }

    is_next = draft.seal(edit @nodes, @seal_count)
    if at != root_draft { @seal_upward(@link_to_parent(at), is_next) }
  }

  @edited_drafts.clear()
  @finish_seal()
}

// Does what `rewrite` and then `seal` would, when that's the only edit.
internal inline fn Trie.rewrite_and_seal(edit self, place: Place, entry: Entry) -> Node {
  @seal_upward(place, @drafts[place.draft].replace_entry(place.digit, entry))
  @finish_seal()
}

// Seals a draft whose slot has just changed, and then those above it, until one has to wait for
// another child. `is_first_next` says whether the slot only moved on to its next entry or child.
inline fn Trie.seal_upward(edit self, first: Place, is_first_next: Bool) {
  var place = first, is_next = is_first_next
  loop {
    edit draft = @drafts[place.draft]
    draft.waiting &= ~bit_of(place.digit)
    if is_next
        and (draft.waiting | draft.patches.changed) == 0
        and @nodes.add_next(draft.origin, place.digit, @seal_count - draft.sealed_at) {
      draft.origin = Node(u32(draft.origin) + 1)
      draft.sealed_at = @seal_count
    } else {
      draft.patches.add(place.digit, is_next)
      if draft.waiting != 0 { return }
      is_next = draft.seal(edit @nodes, @seal_count)
    }

    if place.draft == root_draft { return }
    place = @link_to_parent(place.draft)
  }
}

inline fn Trie.finish_seal(edit self) -> Node {
  root = @drafts[root_draft].origin
  @seal_count += 1
  if @drafts.size > max_kept_drafts { (@drafts, @spare_drafts, @edited_drafts) = ([], [], []) }
  root
}

// Points a draft's parent at the draft and its origin, and returns the slot that does so.
inline fn Trie.link_to_parent(edit self, at: u32) -> Place {
  (above, origin) = (@drafts[at].place, @drafts[at].origin)
  @drafts[above.draft].node.words[above.digit] = (u64(at) << 32) | u32(origin)
  above
}

fn Trie.add_child_draft(edit self, place: Place) -> u32 {
  origin = Node(u32(@drafts[place.draft].node.words[place.digit]))
  child = @add_draft(origin, place, @drafts[place.draft].shift + digit_bits)
  _ = @link_to_parent(child)
  child
}

fn Trie.add_draft(edit self, origin: Node, place: Place, shift: u8) -> u32 {
  at = @spare_drafts.pop() else {
    @drafts.push(Draft {})
    u32(@drafts.size - 1)
  }

  // A spare one has no patches, and waits for nothing.
  edit draft = @drafts[at]
  (draft.origin, draft.sealed_at, draft.place, draft.shift) = (origin, long_ago, place, shift)
  @nodes.unpack(origin, edit draft.node)
  at
}

// Stores the draft, and returns whether the new node is the very next one after its last.
fn Draft.seal(edit self, edit store: Nodes, now: Int) -> Bool {
  last = @origin
  @origin = store.add_copy(last, @patches, @node, now - @sealed_at)
  (@patches, @sealed_at) = (Patches {}, now)
  u32(@origin) == u64(u32(last)) + 1
}

// Returns whether `entry` is the very next one after the entry that it replaces.
inline fn Draft.replace_entry(edit self, digit: Digit, entry: Entry) -> Bool {
  last = Entry(replace(edit @node.words[digit], u64(entry)))
  entry.write() == u64(last.write()) + 1
}

fn Draft.child_draft(self, digit: Digit) -> u32? {
  at = u32(@node.words[digit] >> 32)
  if at == 0 { none } else { at }
}
