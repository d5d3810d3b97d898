// The trie itself, which knows keys and values only by their numbers.
//
// An entry's place is given by a 64-bit path, which is read five bits at a time from the low end.
// The low half is the key's hash, and the high half is the key's number. So keys with identical
// hashes still have different paths, and need no special kind of node.
//
// Edits are made in place, in drafts, which are unpacked copies of the nodes that they pass
// through. Sealing then stores a new node for each draft that changed. The drafts are kept
// afterward, so an edit to the newest version finds its path already unpacked.

import ./nodes { Nodes }
import ./patches { Patches }
import ./slots {
  Digit, Entry, Node, Slot, Unpacked, bit_of, digit_bits, empty_node, has_digit, slot_count,
}
import ./subtrees { digit_on, found_under, full_path, is_placed, key_path, leads }

part proofs/drafts, proofs/edits, proofs/sealing

internal const hash_bits = 32
internal const max_levels = 13
internal const word_bytes = 8

// The digits before this shift come from the hash alone.
const first_numbered_shift = hash_bits / digit_bits * digit_bits

// About 3 MB of them. If a seal or a failed batch leaves more, they're all freed.
const max_kept_drafts = 8192

// The high half of a child's word is the number of the child's own draft, or 0 if it has none.
type Draft {
  origin: Node = empty_node,  // The sealed node that it was, before `patches`.
  patches: Patches = Patches {},
  waiting: u32 = 0,  // The digits of the children that have to be sealed before it is.
  sealed_at: Int = long_ago,  // The trie's `seal_count` when this draft made `origin`, if it did.
  place: Place = Place { draft: root_draft, digit: 0 },  // Where it is in its parent.
  shift: u8 = 0,  // How many bits of a path lie above it.
  node: Unpacked = Unpacked {},
  route: ProofOnly<List<Int>> = proof_only([]),  // The digits that lead to it from the root.
  is_live: ProofOnly<Bool> = proof_only(false),  // A free one isn't.
}

// One slot of one draft.
internal data Place { draft: u32, digit: u8 } where digit < slots.slot_count

const long_ago = -1_000_000
const root_draft: u32 = 0

// The trie doesn't store paths, so its calls take `path_of`, which gives a key number's path.
internal type Trie {
  internal readonly nodes: Nodes,
  drafts: List<Draft> = [],
  free_drafts: List<u32> = [],    // The numbers of those that were folded away, to be used again.
  edited_drafts: List<u32> = [],  // Where the next seal starts, on its way up.
  seal_count: Int = 0,
  internal readonly hashes: ProofOnly<List<u32>> = proof_only([]),  // Those of the store's keys.
  // Each key's entry in the drafts.
  internal readonly table: ProofOnly<List<Entry?>> = proof_only([]),
}
  claim every method { @nodes.keeps((old self).nodes) }

internal spec fn Trie.path_of(self, key_number: Int) -> u64 {
  subtrees.key_path(@hashes, key_number)
}

// The drafts hold just what `table` has, and know how they differ from the sealed nodes.
internal spec fn Trie.is_sound(self) -> Bool { @is_whole() and @is_ready_to_seal() }

// Besides, every edit has been sealed or abandoned.
internal spec fn Trie.is_at_rest(self) -> Bool { @is_sound() and are_clean(@drafts) }

internal spec fn Trie.draft_count(self) -> Int { @drafts.size }

internal spec fn Trie.is_open(self) -> Bool { @is_sound() and @drafts.size > 0 }

internal spec fn Trie.has_root(self, root: Node) -> Bool {
  is_placed(@nodes, @hashes, :child(root), [])
}

// A key's entry under a sealed root. This doesn't look at the drafts.
internal spec fn Trie.entry_in(self, root: Node, key: Int) -> Entry? {
  if 0 <= key < @hashes.size {
    found_under(@nodes, :child(root), 0, key, @path_of(key))
  } else {
    none
  }
}

// The drafts hold the same entries as `root`.
internal spec fn Trie.mirrors(self, root: Node) -> Bool {
  every key in 0..@hashes.size { @table.get(key) == some(@entry_in(root, key)) }
}

// `path` ends at this slot of the drafts, which has `found` in it.
internal spec fn Trie.ends_at(self, path: u64, place: Place, found: Entry?) -> Bool {
  @is_tip(place, found) and leads(@route_to(place), path)
}

// The drafts are as they were in `earlier`, but that one key now has this entry.
internal spec fn Trie.is_edited(self, earlier: Trie, key: Int, entry: Entry?) -> Bool {
  @is_open() and 0 <= key < earlier.table.size == @table.size and every other in 0..@table.size {
    @table[other] == if other == key { entry } else { earlier.table[other] }
  }
}

internal fn Trie.new() -> Trie {
  claim result.is_at_rest() and result.hashes == []

  Trie { nodes: Nodes.new() }
}

internal fn Trie.word_count(self) -> Size { @nodes.word_count() }

internal fn Trie.byte_count(self) -> Int { word_bytes * @word_count() }

// Whether the numbers of all words would still be below `capacity` after one more edit and a seal.
internal fn Trie.has_room(self, capacity: Size, is_in_batch: Bool) -> Bool {
  unsealed = max_levels + if is_in_batch { @drafts.size } else { 0 }
  @word_count() + unsealed * nodes.max_node_words <= capacity
}

internal fn path(hashes: [u32], key_number: u32) -> u64 {
  claim result == key_path(hashes, key_number)

  (u64(key_number) << hash_bits) | hashes[key_number]
}

internal fn digit_at(path: u64, shift: Int) -> Digit { Int((path >> shift) & 31) }

// Tells the proofs of a new key, which no version has yet. This compiles to nothing.
internal inline fn Trie.note_key(edit self, hash: u32) {
  claim @hashes == old @hashes + [hash] and @table == old @table + [none]
  claim if (old self).is_open() { @is_open() }

  (@hashes, @table) = (proof_only(@hashes + [hash]), proof_only(@table + [none]))
  proof if (old self).is_open() { new_key_changes_nothing(old self, self, hash) }
}

// The same, for the keys of a batch that has been abandoned.
internal inline fn Trie.forget_keys(edit self, count: Size) {
  claim if count <= old @hashes.size { @hashes == (old @hashes)[..count] }
  claim if (old self).is_at_rest() and @drafts.size == 0 { @is_at_rest() }

  @hashes = proof_only(@hashes[..min(count, @hashes.size)])
}

// There mustn't be any edits that haven't been sealed.
internal fn Trie.find(self, root: Node, key_number: u32, path_of: fn(u32) -> u64) -> Entry? {
  claim if @is_at_rest()
      and @has_root(root)
      and key_number < @hashes.size
      and path_of(key_number) == @path_of(key_number) {
    result == @entry_in(root, key_number)
  }

  proof if @is_at_rest() and @is_open_at(root) { clean_drafts_are_sealed(self, root_draft) }
  if @is_open_at(root) { return @find_in_drafts(key_number, path_of) }
  @find_below(root, path_of(key_number), key_number, proof_only([]))
}

// `rest` is the part of the key's path that's below `start`, which is at the end of `route`.
fn Trie.find_below(
  self,
  start: Node,
  rest: u64,
  key_number: u32,
  route: ProofOnly<List<Int>>,
) -> Entry? {
  spec whole = @path_of(key_number)
  spec is_fair = route.size < max_levels
    and is_placed(@nodes, @hashes, :child(start), route)
    and rest == whole >> (digit_bits * route.size)
  spec answer = found_under(@nodes, :child(start), route.size, key_number, whole)
  claim if is_fair { result == answer }

  var node = start, path = rest
  spec var passed = route
  loop {
    invariant if is_fair {
      passed.size < max_levels
        and is_placed(@nodes, @hashes, :child(node), passed)
        and path == whole >> (digit_bits * passed.size)
        and found_under(@nodes, :child(node), passed.size, key_number, whole) == answer
    }

    proof if is_fair { subtrees.next_digit(whole, passed.size, path) }
    spec passed += [digit_at(path, 0)]
    match @nodes.slot(node, digit_at(path, 0)) {
      :empty => return none
      :entry(entry) => return if entry.key_number() == key_number { entry } else { none }
      :child(child) => node = child
    }

    path >>= digit_bits
  }
}

// Begins the edits to a root. They end with `seal` or `abandon`.
internal inline fn Trie.open(edit self, root: Node) {
  claim if (old self).is_at_rest() and (old self).has_root(root) {
    @is_open() and @is_at_rest() and @mirrors(root)
  }

  proof if @is_at_rest() and @is_open_at(root) { clean_drafts_are_sealed(self, root_draft) }
  if not @is_open_at(root) { @start_again(root) }
}

fn Trie.is_open_at(self, root: Node) -> Bool { @drafts.first()?.origin == root }

fn Trie.start_again(edit self, root: Node) {
  claim if (old self).has_empty_node() and (old self).has_root(root) {
    @is_open() and @is_at_rest() and @mirrors(root)
  }

  @abandon()
  @table = proof_only(range_list(0, @hashes.size).map(key => @entry_in(root, key)))
  _ = @add_draft(root, Place { draft: root_draft, digit: 0 }, 0, proof_only([]))
  proof if @has_empty_node() and @has_root(root) {
    holds_each_slot(@nodes, @hashes, @table, root, [])
  }
}

internal fn Trie.abandon(edit self) {
  claim @drafts.size == @free_drafts.size == 0
  claim if @has_empty_node() { @is_at_rest() }

  @limit_drafts()
  @drafts.clear()
  @free_drafts.clear()
  @edited_drafts.clear()
}

// Frees the drafts if they've grown large. One that's folded away and made again is listed as
// edited each time, so that list can be long even when there are few.
inline fn Trie.limit_drafts(edit self) {
  if max(@drafts.size, @edited_drafts.size) > max_kept_drafts {
    (@drafts, @free_drafts, @edited_drafts) = ([], [], [])
  }
}

// Like `find`, but sees the edits that haven't been sealed.
internal fn Trie.find_in_drafts(self, key_number: u32, path_of: fn(u32) -> u64) -> Entry? {
  spec whole = @path_of(key_number)
  spec is_fair = @is_open() and key_number < @hashes.size and path_of(key_number) == whole
  claim if is_fair { @table.get(key_number) == some(result) }

  var at = root_draft, path = path_of(key_number)
  loop {
    invariant if is_fair {
      @passes(whole, at) and path == whole >> (digit_bits * @drafts[at].route.size)
    }

    proof if is_fair { subtrees.next_digit(whole, @drafts[at].route.size, path) }
    digit = digit_at(path, 0)
    proof if is_fair {
      one_step_down(self, whole, Place { draft: at, digit: u8(digit) })
    }

    path >>= digit_bits
    match @drafts[at].node.slot(digit) {
      :empty => return none
      :entry(entry) => return if entry.key_number() == key_number { entry } else { none }
      :child(child) => at = @drafts[at].child_draft(digit) else return @find_below(
        child,
        path,
        key_number,
        proof_only(@route_to(Place { draft: at, digit: u8(digit) })),
      )
    }
  }
}

// Returns where a key's path ends, and the entry that's there, which may be another key's. Only
// keys with nearly identical hashes need a number to get there, so that's asked for when it's
// needed.
internal inline fn Trie.locate(
  edit self,
  hash: u32,
  key_number: fn() -> u32,
  number: ProofOnly<u32>,
) -> (Place, Entry?) {
  spec whole = full_path(number, hash)
  spec is_fair = (old self).is_open() and (if key_number() returns given { given == number })
  claim if is_fair { @is_open() and @ends_at(whole, result.0, result.1) }
  claim if is_fair and (old self).is_at_rest() { @is_at_rest() }

  var at = root_draft, path = u64(hash), shift = 0
  loop {
    invariant if is_fair {
      @is_open() and @passes(whole, at) and shift == digit_bits * @drafts[at].route.size
    }

    invariant if is_fair {
      path == if shift < first_numbered_shift { u64(hash) >> shift } else { whole >> shift }
    }

    place = Place { draft: at, digit: u8(path & 31) }
    proof if is_fair {
      hash_then_number(hash, number, @drafts[at].route.size, path)
      one_step_down(self, whole, place)
    }

    match @drafts[at].node.slot(place.digit) {
      :empty => return (place, none)
      :entry(entry) => return (place, entry)
      :child(_) => at = @drafts[at].child_draft(place.digit) else @add_child_draft(place)
    }

    path >>= digit_bits
    shift += digit_bits
    if shift == first_numbered_shift {
      path |= u64(key_number()) << (hash_bits - first_numbered_shift)
    }
  }
}

// Adds the entry of a key that isn't there, at the place where its path ends.
internal inline fn Trie.insert(edit self, start: Place, entry: Entry, path_of: fn(u32) -> u64) {
  spec key = entry.key_number()
  spec is_fair = (old self).is_open() and (old self).lacks(key, start) and every number: u32 {
    if number < old @hashes.size { path_of(number) == (old self).path_of(number) }
  }

  claim if is_fair { @is_edited(old self, key, entry) }

  var place = start
  while @drafts[place.draft].node.slot(place.digit) is :entry(other) {
    invariant if is_fair { @is_open() and @table == old @table and @lacks(key, place) }

    place = @push_down(
      place,
      other,
      path_of(other.key_number()),
      path_of(entry.key_number()),
      proof_only(key),
    )
  }

  proof if is_fair { tip_has_only_its_entry(self, place, none) }
  @set(place, :entry(entry))
}

// Moves `other` into a new child at its place, and returns where a new key's `path` ends in that.
inline fn Trie.push_down(
  edit self,
  place: Place,
  other: Entry,
  other_path: u64,
  path: u64,
  key: ProofOnly<u32>,
) -> Place {
  spec is_fair = (old self).is_open()
    and (old self).is_tip(place, other)
    and (old self).lacks(key, place)
    and other_path == (old self).path_of(other.key_number())
    and path == (old self).path_of(key)
  claim if is_fair { @is_open() and @table == old @table and @lacks(key, result) }

  spec route = @route_to(place)
  proof if is_fair {
    tip_has_only_its_entry(self, place, other)
    subtrees.paths_part(@hashes, key, other.key_number(), route)
  }

  @set(place, :child(empty_node))
  child = @add_child_draft(place)
  shift = @drafts[child].shift
  moved = Place { draft: child, digit: u8(digit_at(other_path, shift)) }
  end = Place { draft: child, digit: u8(digit_at(path, shift)) }
  prove if is_fair {
    @drafts[child].route == route and shift == digit_bits * route.size
  }

  prove if is_fair {
    moved.digit == digit_on(other_path, route.size) and end.digit == digit_on(path, route.size)
  }

  prove if is_fair { @is_tip(moved, none) and @is_tip(end, none) }
  prove if is_fair {
    leads(@route_to(moved), other_path) and leads(@route_to(end), path)
  }

  spec emptied = self
  @set(moved, :entry(other))
  prove if is_fair { @is_open() }
  prove if is_fair {
    @table.size == old @table.size
      and every number in 0..@table.size { @table[number] == (old @table)[number] }
  }

  prove if is_fair {
    @is_tip(end, if end == moved { other } else { none })
      and @route_to(end) == emptied.route_to(end)
  }

  end
}

// Puts an entry in place of one for the same key.
internal inline fn Trie.rewrite(edit self, place: Place, entry: Entry) {
  spec is_fair = (old self).is_open() and (old self).has_key_at(entry.key_number(), place)
  claim if is_fair { @is_edited(old self, entry.key_number(), entry) }

  proof if is_fair { tip_has_only_its_entry(self, place, @entry_at(place)) }
  @note_edit(place.draft)
  spec noted = self
  edit draft = @drafts[place.draft]
  is_next = draft.replace_entry(place.digit, entry)
  draft.patches.add(place.digit, is_next and not has_digit(draft.patches.changed, place.digit))
  @table = proof_only(noted.table_with(place, :entry(entry)))
  proof if is_fair { edit_is_sound(noted, self, place, :entry(entry)) }
}

// Removes an entry. A child that's down to one entry is folded into that entry, so only a root ever
// holds fewer than two keys.
internal inline fn Trie.remove(edit self, place: Place) {
  claim if (old self).is_open()
      and (old self).entry_at(place) is some(entry)
      and (old self).is_tip(place, entry) {
    @is_edited(old self, entry.key_number(), none)
  }

  spec is_fair = @is_open() and @is_tip(place, @entry_at(place))
  proof if is_fair { tip_has_only_its_entry(self, place, @entry_at(place)) }
  @set(place, :empty)

  spec table = @table
  var at = place.draft
  while at != root_draft and @drafts[at].node.lone_entry() is some(lone) {
    invariant if is_fair { @is_open() and @table == table and @has_draft(at) }

    at = @fold(at, lone)
  }
}

// Puts a draft's one entry in the draft's own place, and returns its parent.
inline fn Trie.fold(edit self, at: u32, lone: Entry) -> u32 {
  spec is_fair = (old self).is_open()
    and at != root_draft
    and (old self).has_draft(at)
    and (old @drafts)[at].node.has_only(lone)
  claim if is_fair { @is_open() and @has_draft(result) }

  above = @drafts[at].place
  @note_edit(above.draft)
  spec noted = self
  @drafts[above.draft].set(above.digit, :entry(lone))
  @drafts[above.draft].waiting &= ~bit_of(above.digit)
  (@drafts[at].patches, @drafts[at].is_live) = (Patches {}, proof_only(false))
  @free_drafts.push(at)
  proof if is_fair { fold_is_sound(noted, self, at, lone) }
  above.draft
}

inline fn Trie.set(edit self, place: Place, slot: Slot) {
  spec is_fair = (old self).is_open() and (old self).can_take(place, slot)
  claim if is_fair { @is_open() and @is_set(old self, place, slot) }

  @note_edit(place.draft)
  spec noted = self
  @drafts[place.draft].set(place.digit, slot)
  @table = proof_only(noted.table_with(place, slot))
  proof if is_fair { edit_is_sound(noted, self, place, slot) }
}

// At a draft's first edit, lists it for the seal, and has the drafts above it wait for it.
inline fn Trie.note_edit(edit self, edited: u32) {
  spec is_fair = (old self).is_open() and (old self).has_draft(edited)
  claim differ_only_in_waiting(old @drafts, @drafts)
  claim if is_fair { @expects_edit(edited) }

  if @drafts[edited].patches.changed != 0 { return }

  @edited_drafts.push(edited)
  var at = edited
  while at != root_draft {
    invariant differ_only_in_waiting(old @drafts, @drafts)
    invariant if is_fair {
      (old self).has_draft(at)
        and (at == edited or (@drafts[at].is_dirty() and is_awaited(@drafts, edited)))
    }

    invariant if is_fair { wait_for_dirty(@drafts, at) }
    invariant if is_fair { wait_only_for_dirty(@drafts, edited) }

    above = @drafts[at].place
    @drafts[above.draft].waiting |= bit_of(above.digit)
    at = above.draft
  }

  proof if is_fair { waiting_changes_nothing_else(old self, self) }
}

// Stores the nodes that have changed, and returns the new root.
internal fn Trie.seal(edit self) -> Node {
  spec is_fair = (old self).is_open()
  claim if is_fair { @is_at_rest() and @has_root(result) }
  claim if is_fair {
    every key in 0..@hashes.size { (old @table).get(key) == some(@entry_in(result, key)) }
  }

  for index in 0..@edited_drafts.size {
    invariant if is_fair {
      @is_between_drafts() and are_ready_ones_listed(@drafts, @edited_drafts, index)
    }

    spec before = self
    at = @edited_drafts[index]
    edit draft = @drafts[at]
    if draft.waiting != 0 or draft.patches.changed == 0 { continue }

    is_next = draft.seal(edit @nodes, @seal_count)
    proof if is_fair { ready_draft_is_sealed(before, self, at, is_next) }
    if at != root_draft { @seal_upward(@pass_up(at, proof_only(is_next)), is_next) }
  }

  proof if is_fair { all_are_sealed(self) }
  @finish_seal()
}

// Does what `rewrite` and then `seal` would, when that's the only edit.
internal inline fn Trie.rewrite_and_seal(edit self, place: Place, entry: Entry) -> Node {
  spec is_fair = (old self).is_at_rest() and (old self).has_key_at(entry.key_number(), place)
  claim if is_fair { @is_at_rest() and @has_root(result) }
  claim if is_fair {
    every key in 0..@hashes.size {
      if key == entry.key_number() {
        @entry_in(result, key) == entry
      } else {
        (old @table).get(key) == some(@entry_in(result, key))
      }
    }
  }

  proof if is_fair { tip_has_only_its_entry(self, place, @entry_at(place)) }
  is_next = @drafts[place.draft].replace_entry(place.digit, entry)
  @table = proof_only((old self).table_with(place, :entry(entry)))
  proof if is_fair {
    lone_rewrite_is_pending(old self, self, place, entry, is_next)
  }

  @seal_upward(place, is_next)
  proof if is_fair { all_are_sealed(self) }
  @finish_seal()
}

// Seals a draft whose slot has just changed, and then those above it, until one has to wait for
// another child. `is_first_next` says whether the slot only moved on to its next entry or child.
inline fn Trie.seal_upward(edit self, first: Place, is_first_next: Bool) {
  spec is_fair = (old self).is_pending(first, is_first_next)
  claim @drafts.size == old @drafts.size
  claim if is_fair {
    @is_between_drafts() and has_none_newly_ready(old @drafts, @drafts)
  }

  var place = first, is_next = is_first_next
  loop {
    invariant if is_fair {
      @is_pending(place, is_next) and has_none_newly_ready(old @drafts, @drafts)
    }

    spec before = self
    spec was_next = is_next
    edit draft = @drafts[place.draft]
    draft.waiting &= ~bit_of(place.digit)
    if is_next
        and (draft.waiting | draft.patches.changed) == 0
        and @nodes.add_next(draft.origin, place.digit, @seal_count - draft.sealed_at) {
      draft.origin = Node(u32(draft.origin) + 1)
      draft.sealed_at = @seal_count
      proof if is_fair { has_only_the_pending_patch(before, place) }
    } else {
      draft.patches.add(place.digit, is_next)
      if draft.waiting != 0 {
        proof if is_fair { draft_waits_on(before, self, place, is_next) }
        return
      }

      is_next = draft.seal(edit @nodes, @seal_count)
    }

    proof if is_fair {
      pending_draft_is_sealed(before, self, place, was_next, is_next)
    }

    if place.draft == root_draft { return }
    place = @pass_up(place.draft, proof_only(is_next))
  }
}

// Tells a draft's parent that the draft has been sealed, and returns the slot that has changed.
inline fn Trie.pass_up(edit self, at: u32, is_next: ProofOnly<Bool>) -> Place {
  spec is_fair = at != root_draft and (old self).has_just_sealed(at, is_next)
  claim @drafts.size == old @drafts.size
  claim if is_fair {
    @is_pending(result, is_next) and has_none_newly_ready(old @drafts, @drafts)
  }

  above = @link_to_parent(at)
  proof if is_fair { parent_is_pending(old self, self, at, is_next) }
  above
}

inline fn Trie.finish_seal(edit self) -> Node {
  spec is_fair = (old self).is_between_drafts() and are_clean(old @drafts)
  claim if is_fair { @is_at_rest() and @has_root(result) }
  claim if is_fair {
    every key in 0..@hashes.size { @table.get(key) == some(@entry_in(result, key)) }
  }

  proof if is_fair { clean_drafts_are_sealed(self, root_draft) }
  root = @drafts[root_draft].origin
  @seal_count += 1
  @limit_drafts()
  @edited_drafts.clear()
  root
}

// Points a draft's parent at the draft and its origin, and returns the slot that does so.
inline fn Trie.link_to_parent(edit self, at: u32) -> Place {
  claim result == (old @drafts)[at].place
  claim differ_only_at(old @drafts, @drafts, result.draft)
  claim @drafts[result.draft].is_relinked(
    (old @drafts)[result.draft],
    result.digit,
    at,
    (old @drafts)[at].origin,
  )

  (above, origin) = (@drafts[at].place, @drafts[at].origin)
  @drafts[above.draft].point_at(above.digit, at, origin)
  above
}

fn Trie.add_child_draft(edit self, place: Place) -> u32 {
  spec is_fair = (old self).is_open() and (old self).is_undrafted_child(place)
  claim if is_fair { @is_open() and @has_new_draft(old self, place, result) }

  origin = Node(u32(@drafts[place.draft].node.words[place.digit]))
  child =
    @add_draft(origin, place, @drafts[place.draft].shift + digit_bits, proof_only(@route_to(place)))
  _ = @link_to_parent(child)
  proof if is_fair { new_draft_is_sound(old self, self, place, child) }
  child
}

fn Trie.add_draft(
  edit self,
  origin: Node,
  place: Place,
  shift: u8,
  route: ProofOnly<List<Int>>,
) -> u32 {
  spec is_fair = are_free(old @drafts, old @free_drafts) and (old @nodes).has(origin)
  claim result < @drafts.size == max(old @drafts.size, result + 1) and result <= old @drafts.size
  claim every at, draft in old @drafts { at == result or identical(@drafts[at], draft) }
  claim if is_fair {
    result == old @drafts.size or not (old @drafts)[result].is_live
  }

  claim if is_fair {
    are_free(@drafts, @free_drafts) and @drafts[result].is_new(@nodes, origin, place, route)
  }

  claim @drafts[result].shift == shift

  at = @free_drafts.pop() else {
    @drafts.push(Draft {})
    u32(@drafts.size - 1)
  }

  // A free one has no patches, and waits for nothing.
  edit draft = @drafts[at]
  (draft.origin, draft.sealed_at, draft.place, draft.shift) = (origin, long_ago, place, shift)
  (draft.route, draft.is_live) = (route, proof_only(true))
  @nodes.unpack(origin, edit draft.node)
  at
}

// Stores the draft, and returns whether the new node is the very next one after its last.
fn Draft.seal(edit self, edit store: Nodes, now: Int) -> Bool {
  claim @is_like(old self) and @waiting == old @waiting and @patches == Patches {}
  claim result == (u32(@origin) == u32(old @origin) + 1)
  claim store.keeps(old store)
  claim if (old store).is_copy(old @origin, old @patches, @node) { store.stores(@origin, @node) }

  last = @origin
  @origin = store.add_copy(last, @patches, @node, now - @sealed_at)
  (@patches, @sealed_at) = (Patches {}, now)
  u32(@origin) == u64(u32(last)) + 1
}

inline fn Draft.set(edit self, digit: Digit, slot: Slot) {
  claim @is_set(old self, digit, slot) and @is_patched(old self, digit, false)

  @node.set(digit, slot)
  @patches.add(digit, false)
}

// Returns whether `entry` is the very next one after the entry that it replaces.
inline fn Draft.replace_entry(edit self, digit: Digit, entry: Entry) -> Bool {
  claim if (old @node).slot(digit) is :entry(before) {
    @is_set(old self, digit, :entry(entry))
      and (before.key_number() != entry.key_number() or not result or u64(entry) == u64(before) + 1)
  }

  last = Entry(replace(edit @node.words[digit], u64(entry)))
  entry.write() == u64(last.write()) + 1
}

inline fn Draft.point_at(edit self, digit: Digit, child: u32, origin: Node) {
  claim @is_relinked(old self, digit, child, origin)

  @node.words[digit] = (u64(child) << 32) | u32(origin)
}

fn Draft.child_draft(self, digit: Digit) -> u32? {
  at = u32(@node.words[digit] >> 32)
  if at == 0 { none } else { at }
}
