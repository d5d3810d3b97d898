// Why an edit to one slot of the drafts changes just that slot's key, and keeps the drafts sound.

part of trie

internal spec fn Trie.entry_at(self, place: Place) -> Entry? {
  if (try @drafts.get(place.draft)).node.slot(place.digit) is :entry(entry) { entry } else { none }
}

// The drafts don't have this key, and its path ends at `place`.
internal spec fn Trie.lacks(self, key: Int, place: Place) -> Bool {
  @table.get(key) == some(none) and @ends_at(@path_of(key), place, @entry_at(place))
}

internal spec fn Trie.has_key_at(self, key: Int, place: Place) -> Bool {
  @entry_at(place) is some(entry) and entry.key_number() == key and @is_tip(place, entry)
}

// `slot` may be put at `place`, which has no child. The only child that may be put is an empty one.
spec fn Trie.can_take(self, place: Place, slot: Slot) -> Bool {
  @is_tip(place, @entry_at(place)) and match slot {
    :empty => true
    :entry(entry) =>
      entry.key_number() < @hashes.size and leads(@route_to(place), @path_of(entry.key_number()))
    :child(child) => child == empty_node and @route_to(place).size < max_levels
  }
}

// What the table becomes when `slot` is put at `place`.
spec fn Trie.table_with(self, place: Place, slot: Slot) -> [Entry?] {
  range_list(0, @table.size).map(key => if not leads(@route_to(place), @path_of(key)) {
    @table.get(key) else none
  } else if slot is :entry(entry) and entry.key_number() == key {
    some(entry)
  } else {
    none
  })
}

spec fn Draft.is_in_same_place(self, earlier: Draft) -> Bool {
  @is_live == earlier.is_live
    and @route == earlier.route
    and @shift == earlier.shift
    and @place == earlier.place
}

// This draft's node is `earlier`'s with `slot` at `digit`.
spec fn Draft.is_set(self, earlier: Draft, digit: Digit, slot: Slot) -> Bool {
  @is_in_same_place(earlier)
    and @origin == earlier.origin
    and @node.slot(digit) == slot
    and @link(digit) is none
    and (@node.is_valid() or not earlier.node.is_valid())
    and every other in 0..slot_count { other == digit or @has_same_slot(earlier, other) }
}

spec fn Draft.is_patched(self, earlier: Draft, digit: Digit, is_next: Bool) -> Bool {
  @patches == earlier.patches.plus(digit, is_next)
}

// The drafts have the shape and the slots that they had, but for `slot` at `place`.
spec fn Trie.is_set(self, earlier: Trie, place: Place, slot: Slot) -> Bool {
  @drafts.size == earlier.drafts.size
    and @table == earlier.table_with(place, slot)
    and every at, draft in @drafts {
      if at == place.draft {
        draft.is_set(earlier.drafts[at], place.digit, slot)
      } else {
        draft.is_like(earlier.drafts[at])
      }
    }
}

// The two differ at most in how they're to be sealed.
spec fn Draft.is_like(self, earlier: Draft) -> Bool {
  @is_in_same_place(earlier) and @node == earlier.node
}

spec fn differ_only_in_waiting(earlier: [Draft], later: [Draft]) -> Bool {
  later.size == earlier.size and every at, draft in later {
    draft.is_like(earlier[at])
      and draft.origin == earlier[at].origin
      and draft.patches == earlier[at].patches
  }
}

// The trie would be sound if draft `edited` had a patch.
spec fn Trie.expects_edit(self, edited: u32) -> Bool {
  @is_whole()
    and @has_draft(edited)
    and are_copies(@drafts, @nodes, nobody)
    and are_linked(@drafts, nobody)
    and wait_for_dirty(@drafts, nobody)
    and is_awaited(@drafts, edited)
    and wait_only_for_dirty(@drafts, edited)
    and have_no_moved_child(@drafts)
    and are_listed(@drafts, @edited_drafts)
    and @edited_drafts.has(edited)
}

proof fn waiting_changes_nothing_else(earlier: Trie, later: Trie) {
  require earlier.is_open(), differ_only_in_waiting(earlier.drafts, later.drafts)
  require every draft in later.drafts { draft.is_live or draft.waiting == 0 }
  require earlier.edited_drafts.is_prefix_of(later.edited_drafts)
  require identical(later, Trie {
    ..earlier,
    drafts: later.drafts,
    edited_drafts: later.edited_drafts,
  })

  claim later.is_whole()
  claim are_copies(later.drafts, later.nodes, nobody) and are_linked(later.drafts, nobody)
  claim have_no_moved_child(later.drafts) and are_listed(later.drafts, later.edited_drafts)

  prove is_tree(later.drafts)
  prove later.holds_table()
}

// The drafts that a path passes through form one chain.
proof fn passes_in_order(trie: Trie, path: u64, upper: Int, lower: Int) {
  spec above = trie.drafts[upper]
  spec below = trie.drafts[lower]

  require is_tree(trie.drafts), trie.passes(path, upper), trie.passes(path, lower)
  require above.route.size <= below.route.size
  decreases above.route.size + below.route.size

  claim if above.route.size == below.route.size {
    upper == lower
  } else {
    above.link(digit_on(path, above.route.size)) is not none
  }

  if lower != root_draft {
    if above.route.size < below.route.size {
      passes_in_order(trie, path, upper, below.place.draft)
    } else {
      passes_in_order(trie, path, above.place.draft, below.place.draft)
    }
  }
}

// So a path leaves the drafts at just one slot.
proof fn leaves_once(trie: Trie, path: u64, place: Place, at: Int, digit: Digit) {
  require is_tree(trie.drafts), trie.has_draft(place.draft), trie.has_draft(at)
  require trie.drafts[place.draft].link(place.digit) is none, trie.drafts[at].link(digit) is none
  require leads(trie.route_to(place), path), leads(trie.drafts[at].route + [digit], path)
  claim at == place.draft and digit == place.digit

  if trie.drafts[at].route.size <= trie.drafts[place.draft].route.size {
    passes_in_order(trie, path, at, place.draft)
  } else {
    passes_in_order(trie, path, place.draft, at)
  }
}

internal proof fn tip_has_only_its_entry(trie: Trie, place: Place, found: Entry?) {
  require trie.is_open(), trie.is_tip(place, found)
  claim trie.entry_at(place) == found and trie.table.size == trie.hashes.size
  claim if found is some(entry) {
    entry.key_number() < trie.hashes.size
      and leads(trie.route_to(place), trie.path_of(entry.key_number()))
  }

  claim every key in 0..trie.hashes.size {
    if leads(trie.route_to(place), trie.path_of(key)) {
      trie.table[key]
        == if found is some(entry) and entry.key_number() == key { found } else { none }
    }
  }

  prove holds(
    trie.nodes,
    trie.hashes,
    trie.table,
    trie.drafts[place.draft].node.slot(place.digit),
    trie.route_to(place),
  )
}

proof fn set_slot_holds_table(earlier: Trie, later: Trie, place: Place, slot: Slot) {
  require earlier.is_whole(), earlier.can_take(place, slot), later.is_set(earlier, place, slot)
  require identical(later.nodes, earlier.nodes), later.hashes == earlier.hashes
  claim later.holds_table()

  prove holds(later.nodes, later.hashes, later.table, slot, earlier.route_to(place))
  prove every at, draft in earlier.drafts {
    every digit in 0..slot_count {
      if draft.is_live
          and draft.link(digit) is none
          and (at != place.draft or digit != place.digit) {
        holds(later.nodes, later.hashes, later.table, draft.node.slot(digit), draft.route + [digit])
      }
    }
  } by {
    prove every key in 0..earlier.hashes.size {
      if leads(draft.route + [digit], earlier.path_of(key)) {
        not leads(earlier.route_to(place), earlier.path_of(key))
      }
    } by {
      if leads(earlier.route_to(place), earlier.path_of(key)) {
        leaves_once(earlier, earlier.path_of(key), place, at, digit)
      }
    }
  }
}

// An edit is patched as a replacement, or else it's the first one to an entry and moves that on.
proof fn edit_is_sound(noted: Trie, later: Trie, place: Place, slot: Slot) {
  spec before = noted.drafts[place.draft]
  spec after = later.drafts[place.draft]

  require noted.expects_edit(place.draft), noted.can_take(place, slot)
  require differ_only_at(noted.drafts, later.drafts, place.draft)
  require after.is_set(before, place.digit, slot), after.waiting == before.waiting
  require after.is_patched(before, place.digit, false)
    or (after.is_patched(before, place.digit, true)
      and not has_digit(before.patches.changed, place.digit)
      and slot.is_after(before.node.slot(place.digit), 1))
  require later.table == noted.table_with(place, slot)
  require identical(later, Trie { ..noted, drafts: later.drafts, table: later.table })

  claim later.is_open() and later.is_set(noted, place, slot)

  set_slot_holds_table(noted, later, place, slot)
  prove is_tree(later.drafts)
  prove are_copies(later.drafts, later.nodes, nobody)
  prove are_linked(later.drafts, nobody)
  prove wait_for_dirty(later.drafts, nobody)
  prove wait_only_for_dirty(later.drafts, nobody)
  prove have_no_moved_child(later.drafts)
}

// A draft with one entry holds what that entry would in its place.
proof fn lone_entry_stands_for_draft(trie: Trie, at: Int, lone: Entry) {
  spec draft = trie.drafts[at]

  require trie.is_whole(), trie.has_draft(at), draft.node.has_only(lone)

  claim holds(trie.nodes, trie.hashes, trie.table, :entry(lone), draft.route)

  prove every key in 0..trie.hashes.size {
    digit = digit_on(trie.path_of(key), draft.route.size)
    if leads(draft.route, trie.path_of(key)) {
      leads(draft.route + [digit], trie.path_of(key))
        and trie.table.get(key) == some(
          found_under(
            trie.nodes,
            draft.node.slot(digit),
            draft.route.size + 1,
            key,
            trie.path_of(key),
          )
        )
    }
  }
}

proof fn fold_is_sound(noted: Trie, later: Trie, at: u32, lone: Entry) {
  spec folded = noted.drafts[at]
  spec above = folded.place
  spec before = noted.drafts[above.draft]
  spec after = later.drafts[above.draft]

  require noted.has_draft(at),
    at != root_draft,
    folded.node.has_only(lone),
    noted.expects_edit(above.draft)
  require later.drafts.size == noted.drafts.size
  require every other, draft in noted.drafts {
    other == at or other == above.draft or identical(later.drafts[other], draft)
  }

  require at != above.draft,
    not later.drafts[at].is_live,
    later.drafts[at].patches == Patches {},
    later.drafts[at].waiting == folded.waiting
  require after.is_set(before, above.digit, :entry(lone)),
    after.is_patched(before, above.digit, false)
  require after.waiting == before.waiting & ~bit_of(above.digit)
  require identical(later, Trie {
    ..noted,
    drafts: later.drafts,
    free_drafts: noted.free_drafts + [at],
  })

  claim later.is_open()

  lone_entry_stands_for_draft(noted, at, lone)
  prove is_in_tree(noted.drafts, at)
  prove every digit in 0..slot_count { folded.link(digit) is none }
  prove not has_digit(folded.waiting, slots.some_digit(folded.waiting))

  prove is_tree(later.drafts)
  prove later.holds_table()
  prove are_copies(later.drafts, later.nodes, nobody)
  prove are_linked(later.drafts, nobody)
  prove wait_for_dirty(later.drafts, nobody)
  prove wait_only_for_dirty(later.drafts, nobody)
  prove have_no_moved_child(later.drafts)
}
