// What makes the drafts right: they form a tree, they hold what the trie's `table` has, and they
// know how they differ from the sealed nodes that they came from.

part of trie

// The draft of the child at this digit, if there's such a child and it has one.
spec fn Draft.link(self, digit: Digit) -> u32? {
  if has_digit(@node.children, digit) { @child_draft(digit) } else { none }
}

spec fn Draft.is_dirty(self) -> Bool { @patches.changed != 0 or @waiting != 0 }

spec fn Draft.is_blank(self) -> Bool { @patches == Patches {} and @waiting == 0 }

spec fn are_clean(drafts: [Draft]) -> Bool {
  every draft in drafts { not draft.is_dirty() }
}

// A live draft and its parent point at each other, as do it and its children.
spec fn is_in_tree(drafts: [Draft], at: Int) -> Bool {
  draft = drafts.get(at) else return false
  draft.route.size < max_levels
    and draft.shift == digit_bits * draft.route.size
    and (if at == root_draft {
      draft.route == []
    } else {
      drafts.get(draft.place.draft) is some(parent)
        and parent.is_live
        and parent.link(draft.place.digit) is some(own)
        and own == at
        and draft.route == parent.route + [Int(draft.place.digit)]
    })
    and every digit in 0..slot_count {
      if draft.link(digit) is some(number) {
        drafts.get(number) is some(child)
          and child.is_live
          and child.place.draft == at
          and child.place.digit == digit
      }
    }
}

spec fn is_tree(drafts: [Draft]) -> Bool {
  drafts.size <= 1 << 32 and every at, draft in drafts {
    if draft.is_live { is_in_tree(drafts, at) } else { at != root_draft and draft.is_blank() }
  }
}

spec fn are_free(drafts: [Draft], numbers: [u32]) -> Bool {
  every index, at in numbers {
    drafts.get(at) is some(draft)
      and not draft.is_live
      and draft.is_blank()
      and every other in 0..index { numbers[other] != at }
  }
}

// Of the keys whose paths begin with `route`, this slot has just the entries that `table` has.
spec fn holds(nodes: Nodes, hashes: [u32], table: [Entry?], slot: Slot, route: [Int]) -> Bool {
  is_placed(nodes, hashes, slot, route) and every key in 0..hashes.size {
    if leads(route, key_path(hashes, key)) {
      table.get(key) == some(found_under(nodes, slot, route.size, key, key_path(hashes, key)))
    }
  }
}

spec fn Trie.has_empty_node(self) -> Bool {
  @nodes.has(empty_node)
    and every digit in 0..slot_count { @nodes.slot_of(empty_node, digit) == :empty }
}

spec fn Trie.holds_table(self) -> Bool {
  every draft in @drafts {
    every digit in 0..slot_count {
      if draft.is_live and draft.link(digit) is none {
        holds(@nodes, @hashes, @table, draft.node.slot(digit), draft.route + [digit])
      }
    }
  }
}

// This much stays true all through a seal.
spec fn Trie.is_whole(self) -> Bool {
  @has_empty_node()
    and (@drafts.size == 0 or @table.size == @hashes.size)
    and is_tree(@drafts)
    and are_free(@drafts, @free_drafts)
    and @holds_table()
}

spec fn is_true_copy(nodes: Nodes, origin: Node, patches: Patches, node: Unpacked) -> Bool {
  nodes.is_copy(origin, patches, node) and patches.is_valid()
}

// Each draft's patches are true, apart from those of draft `excused`.
spec fn are_copies(drafts: [Draft], nodes: Nodes, excused: Int) -> Bool {
  every at, draft in drafts {
    if draft.is_live and at != excused {
      is_true_copy(nodes, draft.origin, draft.patches, draft.node)
    }
  }
}

// Each parent names its child's latest node, unless that child is `excused`.
spec fn are_linked(drafts: [Draft], excused: Int) -> Bool {
  every at, draft in drafts {
    if draft.is_live and at != root_draft and at != excused {
      drafts.get(draft.place.draft) is some(parent)
        and parent.node.slot(draft.place.digit) == :child(draft.origin)
    }
  }
}

spec fn is_awaited(drafts: [Draft], at: Int) -> Bool {
  draft = drafts.get(at) else return false
  at == root_draft
    or (drafts.get(draft.place.draft) is some(parent)
      and has_digit(parent.waiting, draft.place.digit))
}

// Each parent waits for all its dirty children, unless that child is `excused`.
spec fn wait_for_dirty(drafts: [Draft], excused: Int) -> Bool {
  every at, draft in drafts {
    if draft.is_dirty() and at != excused { is_awaited(drafts, at) }
  }
}

// And it waits for no others, unless that child is `excused`.
spec fn wait_only_for_dirty(drafts: [Draft], excused: Int) -> Bool {
  every draft in drafts {
    every digit in 0..slot_count {
      if has_digit(draft.waiting, digit) {
        draft.link(digit) is some(at)
          and drafts.get(at) is some(child)
          and (child.is_dirty() or at == excused)
      }
    }
  }
}

// Only a seal moves a child on, so it's never moved twice under one patch.
spec fn have_no_moved_child(drafts: [Draft]) -> Bool {
  every draft in drafts {
    every digit in 0..slot_count {
      if has_digit(draft.node.children, digit) and has_digit(draft.patches.changed, digit) {
        has_digit(draft.patches.replaced, digit)
      }
    }
  }
}

spec fn are_listed(drafts: [Draft], edited: [u32]) -> Bool {
  every at, draft in drafts {
    if draft.patches.changed != 0 {
      any listed in edited { listed == at }
    }
  }
}

const nobody = -1

spec fn Trie.is_ready_to_seal(self) -> Bool {
  are_copies(@drafts, @nodes, nobody)
    and are_linked(@drafts, nobody)
    and wait_for_dirty(@drafts, nobody)
    and wait_only_for_dirty(@drafts, nobody)
    and have_no_moved_child(@drafts)
    and are_listed(@drafts, @edited_drafts)
}

spec fn Trie.route_to(self, place: Place) -> [Int] {
  (if @drafts.get(place.draft) is some(draft) { draft.route } else { [] }) + [Int(place.digit)]
}

spec fn Trie.has_draft(self, at: Int) -> Bool { @drafts.get(at) is some(draft) and draft.is_live }

spec fn Trie.passes(self, path: u64, at: Int) -> Bool {
  @drafts.get(at) is some(draft) and draft.is_live and leads(draft.route, path)
}

// This slot of a live draft has `found` in it, and so has no child.
spec fn Trie.is_tip(self, place: Place, found: Entry?) -> Bool {
  @drafts.get(place.draft) is some(draft)
    and draft.is_live
    and draft.node.slot(place.digit)
      == if found is some(entry) { Slot.entry(entry) } else { Slot.empty }
}

spec fn Trie.is_undrafted_child(self, place: Place) -> Bool {
  @drafts.get(place.draft) is some(draft)
    and draft.is_live
    and draft.node.slot(place.digit) is :child(_)
    and draft.link(place.digit) is none
}

spec fn differ_only_at(earlier: [Draft], later: [Draft], changed: Int) -> Bool {
  0 <= changed < later.size == earlier.size
    and every at in 0..later.size { at == changed or identical(later[at], earlier[at]) }
}

spec fn Draft.has_same_slot(self, earlier: Draft, digit: Digit) -> Bool {
  @node.slot(digit) == earlier.node.slot(digit) and @link(digit) == earlier.link(digit)
}

// This is `earlier`, with any child at `digit` pointed at a draft and its origin.
spec fn Draft.is_relinked(self, earlier: Draft, digit: Digit, child: u32, origin: Node) -> Bool {
  identical(self, Draft { ..earlier, node: Unpacked { ..earlier.node, words: @node.words } })
    and (every other in 0..slot_count { other == digit or @has_same_slot(earlier, other) })
    and (not has_digit(@node.children, digit)
      or child == root_draft
      or (@link(digit) == child and @node.slot(digit) == :child(origin)))
}

// This has just been unpacked from `origin`.
spec fn Draft.is_new(self, nodes: Nodes, origin: Node, place: Place, route: [Int]) -> Bool {
  @is_live
    and @is_blank()
    and @origin == origin
    and @place == place
    and @route == route
    and nodes.stores(origin, @node)
    and @node.is_valid()
    and every digit in 0..slot_count { @link(digit) is none }
}

// This is `earlier`, with a new draft for the child at `place`.
spec fn Trie.has_new_draft(self, earlier: Trie, place: Place, child: u32) -> Bool {
  parent = earlier.drafts.get(place.draft) else return false
  :child(origin) = parent.node.slot(place.digit) else return false
  child < @drafts.size == max(earlier.drafts.size, child + 1)
    and (child == earlier.drafts.size
      or (child < earlier.drafts.size and not earlier.drafts[child].is_live))
    and @drafts[child].is_new(@nodes, origin, place, earlier.route_to(place))
    and @drafts[child].shift == parent.shift + digit_bits
    and @drafts[place.draft].is_relinked(parent, place.digit, child, origin)
    and (every at, draft in earlier.drafts {
      at == child or at == place.draft or identical(@drafts[at], draft)
    })
    and are_free(@drafts, @free_drafts)
    and identical(self, Trie { ..earlier, drafts: @drafts, free_drafts: @free_drafts })
}

// A stored node holds its part of the table exactly when each of its slots holds theirs.
proof fn holds_each_slot(nodes: Nodes, hashes: [u32], table: [Entry?], node: Node, route: [Int]) {
  claim holds(nodes, hashes, table, :child(node), route)
    == (route.size < max_levels and nodes.has(node) and every digit in 0..slot_count {
      holds(nodes, hashes, table, nodes.slot_of(node, digit), route + [digit])
    })

  prove every key in 0..hashes.size {
    path = key_path(hashes, key)
    digit = digit_on(path, route.size)
    if route.size < max_levels
        and leads(route, path)
        and holds(nodes, hashes, table, nodes.slot_of(node, digit), route + [digit]) {
      table.get(key) == some(found_under(nodes, :child(node), route.size, key, path))
    }
  }
}

proof fn new_draft_is_sound(earlier: Trie, later: Trie, place: Place, child: u32) {
  require earlier.is_open(),
    earlier.is_undrafted_child(place),
    later.has_new_draft(earlier, place, child)
  claim later.is_open()

  holds_each_slot(
    later.nodes,
    later.hashes,
    later.table,
    later.drafts[child].origin,
    later.drafts[child].route,
  )
  prove is_tree(later.drafts)
  prove later.holds_table()
  prove are_copies(later.drafts, later.nodes, nobody)
  prove are_linked(later.drafts, nobody)
  prove wait_for_dirty(later.drafts, nobody)
  prove wait_only_for_dirty(later.drafts, nobody)
}

// A path that passes through a draft goes on to its child's draft, or to a slot that has its entry.
proof fn one_step_down(trie: Trie, path: u64, place: Place) {
  spec draft = trie.drafts[place.draft]

  require trie.is_whole(),
    trie.passes(path, place.draft),
    place.digit == digit_on(path, draft.route.size)

  claim leads(trie.route_to(place), path)
  claim if draft.link(place.digit) is some(child) {
    trie.passes(path, child) and trie.drafts[child].route.size == draft.route.size + 1 < max_levels
  } else {
    holds(trie.nodes, trie.hashes, trie.table, draft.node.slot(place.digit), trie.route_to(place))
  }
}

// `locate` starts with just a hash, and adds the key's number before the hash runs out.
proof fn hash_then_number(hash: u32, number: u32, level: Int, rest: u64) {
  spec path = full_path(number, hash)
  spec shift = digit_bits * level

  require 0 <= level < max_levels
  require rest == if shift < first_numbered_shift { u64(hash) >> shift } else { path >> shift }

  claim (rest & 31) == digit_on(path, level)
  claim if shift + digit_bits < first_numbered_shift {
    rest >> digit_bits == u64(hash) >> (shift + digit_bits)
  } else if shift + digit_bits == first_numbered_shift {
    (rest >> digit_bits) | (u64(number) << (hash_bits - first_numbered_shift))
      == path >> first_numbered_shift
  } else {
    level + 1 == max_levels or rest >> digit_bits == path >> (shift + digit_bits)
  }

  cases level
}

// With no edits waiting, a draft's origin holds what the draft does.
proof fn clean_drafts_are_sealed(trie: Trie, at: Int) {
  spec draft = trie.drafts[at]

  require trie.is_at_rest(), 0 <= at < trie.drafts.size, draft.is_live
  decreases max_levels - draft.route.size

  claim holds(trie.nodes, trie.hashes, trie.table, :child(draft.origin), draft.route)

  prove trie.nodes.stores(draft.origin, draft.node)
  prove every digit in 0..slot_count {
    holds(trie.nodes, trie.hashes, trie.table, draft.node.slot(digit), draft.route + [digit])
  } by {
    if draft.link(digit) is some(child) { clean_drafts_are_sealed(trie, child) }
  }

  holds_each_slot(trie.nodes, trie.hashes, trie.table, draft.origin, draft.route)
}

proof fn new_key_changes_nothing(earlier: Trie, later: Trie, hash: u32) {
  require earlier.is_open()
  require identical(later, Trie {
    ..earlier,
    hashes: earlier.hashes + [hash],
    table: earlier.table + [none],
  })

  claim later.holds_table()

  prove every draft in earlier.drafts {
    every digit in 0..slot_count {
      if draft.is_live and draft.link(digit) is none {
        holds(later.nodes, later.hashes, later.table, draft.node.slot(digit), draft.route + [digit])
      }
    }
  } by {
    subtrees.subtree_stays(
      earlier.nodes,
      earlier.hashes,
      later.nodes,
      later.hashes,
      draft.node.slot(digit),
      draft.route + [digit],
    )
  }
}

// A sealed root holds the same entries, whatever nodes and keys are added later.
internal proof fn root_stays(earlier: Trie, later: Trie, root: Node) {
  require earlier.has_root(root),
    later.nodes.keeps(earlier.nodes),
    earlier.hashes.is_prefix_of(later.hashes)
  claim later.has_root(root)
    and every key: Int { later.entry_in(root, key) == earlier.entry_in(root, key) }

  subtrees.subtree_stays(earlier.nodes, earlier.hashes, later.nodes, later.hashes, :child(root), [])
}
