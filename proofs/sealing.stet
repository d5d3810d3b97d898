// Why a seal stores every draft that has changed, each after all its children, and with true
// patches.
//
// A seal goes from one of these states to the next. It begins `between_drafts`. It seals a ready
// draft, and then `has_just_sealed` it. Telling the parent leaves one of that one's slots
// `pending`, and the parent is then either sealed too or left to wait for another child.

part of trie

spec fn Draft.is_ready(self) -> Bool { @patches.changed != 0 and @waiting == 0 }

spec fn has_none_newly_ready(earlier: [Draft], later: [Draft]) -> Bool {
  later.size == earlier.size and every at, draft in later {
    if draft.is_ready() { earlier[at].is_ready() }
  }
}

spec fn are_ready_ones_listed(drafts: [Draft], edited: [u32], start: Int) -> Bool {
  every at, draft in drafts {
    if draft.is_ready() {
      any index in max(start, 0)..edited.size { edited[index] == at }
    }
  }
}

// No child that's still to be sealed has been patched as moving on.
spec fn await_no_moved_child(drafts: [Draft]) -> Bool {
  every draft in drafts {
    every digit in 0..slot_count {
      if has_digit(draft.waiting, digit) and has_digit(draft.patches.changed, digit) {
        has_digit(draft.patches.replaced, digit)
      }
    }
  }
}

spec fn Trie.is_sealing(self) -> Bool {
  @is_whole()
    and @drafts.size > 0
    and wait_for_dirty(@drafts, nobody)
    and await_no_moved_child(@drafts)
}

spec fn Trie.is_between_drafts(self) -> Bool {
  @is_sealing()
    and are_copies(@drafts, @nodes, nobody)
    and are_linked(@drafts, nobody)
    and wait_only_for_dirty(@drafts, nobody)
}

// Draft `at` has a new origin, which its parent doesn't know yet. The parent is waiting for it,
// unless this seal is of a single rewrite, which dirties no draft.
spec fn Trie.has_just_sealed(self, at: u32, is_next: Bool) -> Bool {
  draft = @drafts.get(at) else return false
  @is_sealing()
    and draft.is_live
    and not draft.is_dirty()
    and are_copies(@drafts, @nodes, nobody)
    and are_linked(@drafts, at)
    and wait_only_for_dirty(@drafts, at)
    and (is_awaited(@drafts, at) or are_clean(@drafts))
    and (at == root_draft
      or not is_next
      or (@drafts.get(draft.place.draft) is some(parent)
        and Slot.child(draft.origin).is_after(parent.node.slot(draft.place.digit), 1)))
}

// The slot at `place` has changed, and has no patch for that yet.
spec fn Trie.is_pending(self, place: Place, is_next: Bool) -> Bool {
  draft = @drafts.get(place.draft) else return false
  child = if draft.link(place.digit) is some(number) { Int(number) } else { nobody }
  @is_sealing()
    and draft.is_live
    and are_copies(@drafts, @nodes, place.draft)
    and draft.patches.is_valid()
    and is_true_copy(@nodes, draft.origin, draft.patches.plus(place.digit, is_next), draft.node)
    and are_linked(@drafts, nobody)
    and wait_only_for_dirty(@drafts, child)
    and (has_digit(draft.waiting, place.digit) or are_clean(@drafts))
    and not (@drafts.get(child) is some(below) and below.is_dirty())
}

// The two differ only in draft `at` and in the nodes that have been stored.
spec fn Trie.differs_only_at(self, earlier: Trie, at: Int) -> Bool {
  differ_only_at(earlier.drafts, @drafts, at)
    and @nodes.keeps(earlier.nodes)
    and identical(self, Trie { ..earlier, drafts: @drafts, nodes: @nodes })
}

// Draft `at` is as it was in `earlier`, but has been stored.
spec fn Trie.has_stored(self, earlier: Trie, at: Int, is_next: Bool) -> Bool {
  @differs_only_at(earlier, at)
    and @drafts[at].is_like(earlier.drafts[at])
    and @drafts[at].is_blank()
    and @nodes.stores(@drafts[at].origin, @drafts[at].node)
    and (not is_next or u32(@drafts[at].origin) == u32(earlier.drafts[at].origin) + 1)
}

proof fn new_nodes_change_nothing(earlier: Trie, later: Trie, at: Int) {
  require earlier.is_whole(), are_copies(earlier.drafts, earlier.nodes, at), earlier.has_draft(at)
  require later.differs_only_at(earlier, at), later.drafts[at].is_like(earlier.drafts[at])
  claim later.is_whole() and are_copies(later.drafts, later.nodes, at)

  nodes.stored_node_stays(earlier.nodes, later.nodes, empty_node)
  prove every draft in earlier.drafts {
    every digit in 0..slot_count {
      if draft.is_live and draft.link(digit) is none {
        holds(later.nodes, later.hashes, later.table, draft.node.slot(digit), draft.route + [digit])
      }
    }
  } by {
    subtrees.subtree_stays(
      earlier.nodes,
      earlier.hashes,
      later.nodes,
      later.hashes,
      draft.node.slot(digit),
      draft.route + [digit],
    )
  }

  prove every other, draft in earlier.drafts {
    if draft.is_live and other != at {
      is_true_copy(later.nodes, draft.origin, draft.patches, draft.node)
    }
  } by {
    nodes.stored_node_stays(earlier.nodes, later.nodes, draft.origin)
  }
}

proof fn ready_draft_is_sealed(earlier: Trie, later: Trie, at: u32, is_next: Bool) {
  require earlier.is_between_drafts(),
    later.has_stored(earlier, at, is_next),
    earlier.drafts[at].is_ready()
  claim later.has_just_sealed(at, is_next) and has_none_newly_ready(earlier.drafts, later.drafts)
  claim if at == root_draft { later.is_between_drafts() }

  new_nodes_change_nothing(earlier, later, at)
}

proof fn has_only_the_pending_patch(trie: Trie, place: Place) {
  spec draft = trie.drafts[place.draft]

  require trie.is_pending(place, true),
    ((draft.waiting & ~bit_of(place.digit)) | draft.patches.changed) == 0

  claim draft.patches == Patches {} and (draft.waiting & ~bit_of(place.digit)) == 0
  claim trie.nodes.is_copy(draft.origin, Patches { changed: bit_of(place.digit) }, draft.node)
}

proof fn pending_draft_is_sealed(
  earlier: Trie,
  later: Trie,
  place: Place,
  was_next: Bool,
  is_next: Bool,
) {
  spec at = place.draft

  require earlier.is_pending(place, was_next), later.has_stored(earlier, at, is_next)
  require (earlier.drafts[at].waiting & ~bit_of(place.digit)) == 0

  claim later.has_just_sealed(at, is_next) and has_none_newly_ready(earlier.drafts, later.drafts)
  claim if at == root_draft { later.is_between_drafts() }

  new_nodes_change_nothing(earlier, later, at)
  prove is_in_tree(earlier.drafts, at)

  prove wait_for_dirty(later.drafts, nobody)
  prove wait_only_for_dirty(later.drafts, at)
}

proof fn draft_waits_on(earlier: Trie, later: Trie, place: Place, is_next: Bool) {
  spec before = earlier.drafts[place.draft]
  spec after = later.drafts[place.draft]

  require earlier.is_pending(place, is_next),
    later.differs_only_at(earlier, place.draft),
    identical(later.nodes, earlier.nodes)
  require after.is_like(before),
    after.origin == before.origin,
    after.is_patched(before, place.digit, is_next)
  require after.waiting == before.waiting & ~bit_of(place.digit), after.waiting != 0

  claim later.is_between_drafts() and has_none_newly_ready(earlier.drafts, later.drafts)

  new_nodes_change_nothing(earlier, later, place.draft)
  prove is_in_tree(earlier.drafts, place.draft) and before.waiting != 0
  prove every digit in 0..slot_count {
    has_digit(after.waiting, digit) == (has_digit(before.waiting, digit) and digit != place.digit)
  }

  prove wait_for_dirty(later.drafts, nobody)
  prove wait_only_for_dirty(later.drafts, nobody)
}

proof fn parent_is_pending(earlier: Trie, later: Trie, at: u32, is_next: Bool) {
  spec draft = earlier.drafts[at]
  spec above = draft.place
  spec before = earlier.drafts[above.draft]
  spec after = later.drafts[above.draft]

  require earlier.has_just_sealed(at, is_next), at != root_draft
  require later.differs_only_at(earlier, above.draft), identical(later.nodes, earlier.nodes)
  require after.is_relinked(before, above.digit, at, draft.origin)

  claim later.is_pending(above, is_next) and has_none_newly_ready(earlier.drafts, later.drafts)

  prove is_in_tree(earlier.drafts, at) and at != above.draft
  prove every digit in 0..slot_count { after.link(digit) == before.link(digit) }
  prove is_tree(later.drafts)
  prove are_free(later.drafts, later.free_drafts)
  prove later.holds_table()
  prove wait_for_dirty(later.drafts, nobody)
  prove wait_only_for_dirty(later.drafts, at)
  prove await_no_moved_child(later.drafts)
  prove is_true_copy(
    later.nodes,
    after.origin,
    after.patches.plus(above.digit, is_next),
    after.node,
  )
}

proof fn lone_rewrite_is_pending(
  earlier: Trie,
  later: Trie,
  place: Place,
  entry: Entry,
  is_next: Bool,
) {
  spec before = earlier.drafts[place.draft]
  spec after = later.drafts[place.draft]

  require earlier.is_at_rest(), earlier.can_take(place, :entry(entry))
  require differ_only_at(earlier.drafts, later.drafts, place.draft)
  require after.is_set(before, place.digit, :entry(entry)),
    after.waiting == before.waiting,
    after.patches == before.patches
  require not is_next or Slot.entry(entry).is_after(before.node.slot(place.digit), 1)
  require later.table == earlier.table_with(place, :entry(entry))
  require identical(later, Trie { ..earlier, drafts: later.drafts, table: later.table })

  claim later.is_pending(place, is_next) and are_clean(later.drafts)

  set_slot_holds_table(earlier, later, place, :entry(entry))
  prove is_tree(later.drafts)
  prove are_clean(later.drafts)
  prove is_true_copy(
    later.nodes,
    after.origin,
    after.patches.plus(place.digit, is_next),
    after.node,
  )
}

// A draft that waits has a dirty child, and so on down to one that's ready.
proof fn waits_for_a_ready_one(trie: Trie, at: Int) {
  spec draft = trie.drafts[at]

  require is_tree(trie.drafts), wait_only_for_dirty(trie.drafts, nobody), trie.has_draft(at)
  require every other in trie.drafts { not other.is_ready() }
  decreases max_levels - draft.route.size

  claim not draft.is_dirty()

  digit = slots.some_digit(draft.waiting)
  if draft.link(digit) is some(child) { waits_for_a_ready_one(trie, child) }
}

proof fn all_are_sealed(trie: Trie) {
  require trie.is_between_drafts(), every draft in trie.drafts { not draft.is_ready() }
  claim are_clean(trie.drafts)

  prove every at, draft in trie.drafts { not draft.is_dirty() } by {
    if draft.is_live { waits_for_a_ready_one(trie, at) }
  }
}
