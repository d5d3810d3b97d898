// Says what a sealed subtree holds, for the claims to use. Nothing here is compiled.
//
// A route is the digits that lead from a root to a slot. A root counts as a child whose route is
// empty. Keys are known by their numbers, and `hashes` has the hash of each.

import ./nodes { Nodes, stored_node_stays }
import ./slots { Digit, Entry, Slot, digit_bits, slot_count }
import ./trie { digit_at, hash_bits, max_levels }

internal spec fn full_path(key_number: u32, hash: u32) -> u64 {
  opaque

  (u64(key_number) << hash_bits) | hash
}

internal spec fn key_path(hashes: [u32], key: Int) -> u64 {
  full_path(u32.of(key) else 0, hashes.get(key) else 0)
}

internal spec fn digit_on(path: u64, level: Int) -> Digit {
  opaque

  if 0 <= level < max_levels { digit_at(path, digit_bits * level) } else { 0 }
}

// Whether a path begins with this route.
internal spec fn leads(route: [Int], path: u64) -> Bool {
  opaque

  every level, digit in route { digit_on(path, level) == digit }
}

// All of the subtree is stored, and each of its entries lies on its own key's path.
internal spec fn is_placed(nodes: Nodes, hashes: [u32], slot: Slot, route: [Int]) -> Bool {
  decreases max(max_levels - route.size, 0)

  match slot {
    :empty => true
    :entry(entry) =>
      entry.key_number() < hashes.size and leads(route, key_path(hashes, entry.key_number()))
    :child(node) => route.size < max_levels and nodes.has(node) and every digit in 0..slot_count {
      is_placed(nodes, hashes, nodes.slot_of(node, digit), route + [digit])
    }
  }
}

// A key's entry in the subtree, which is `level` digits down.
internal spec fn found_under(nodes: Nodes, slot: Slot, level: Int, key: Int, path: u64) -> Entry? {
  decreases max(max_levels - level, 0)
  claim if result is some(entry) { entry.key_number() == key }

  match slot {
    :empty => none
    :entry(entry) => if entry.key_number() == key { entry } else { none }
    :child(node) => if level >= max_levels {
      none
    } else {
      found_under(nodes, nodes.slot_of(node, digit_on(path, level)), level + 1, key, path)
    }
  }
}

internal proof fn one_level_down(route: [Int], digit: Int, path: u64) {
  about leads(route + [digit], path)
  claim leads(route + [digit], path) == (leads(route, path) and digit_on(path, route.size) == digit)
}

// The code shifts a path as it goes down, and reads each digit from the low end.
internal proof fn next_digit(path: u64, level: Int, rest: u64) {
  require 0 <= level < max_levels, rest == path >> (digit_bits * level)
  claim digit_at(rest, 0) == digit_on(path, level)
  claim level + 1 == max_levels or rest >> digit_bits == path >> (digit_bits * (level + 1))
}

// A subtree holds the same entries, whatever nodes and keys are added later.
internal proof fn subtree_stays(
  nodes: Nodes,
  hashes: [u32],
  later: Nodes,
  later_hashes: [u32],
  slot: Slot,
  route: [Int],
) {
  require is_placed(nodes, hashes, slot, route),
    later.keeps(nodes),
    hashes.is_prefix_of(later_hashes)
  decreases max(max_levels - route.size, 0)
  claim is_placed(later, later_hashes, slot, route)
  claim every key in 0..later_hashes.size {
    found_under(later, slot, route.size, key, key_path(later_hashes, key))
      == if key < hashes.size {
        found_under(nodes, slot, route.size, key, key_path(hashes, key))
      } else {
        none
      }
  }

  if slot is :child(node) {
    stored_node_stays(nodes, later, node)
    prove every digit in 0..slot_count {
      below = nodes.slot_of(node, digit)
      is_placed(later, later_hashes, below, route + [digit]) and every key in 0..later_hashes.size {
        found_under(later, below, route.size + 1, key, key_path(later_hashes, key))
          == if key < hashes.size {
            found_under(nodes, below, route.size + 1, key, key_path(hashes, key))
          } else {
            none
          }
      }
    } by {
      subtree_stays(nodes, hashes, later, later_hashes, nodes.slot_of(node, digit), route + [digit])
    }
  }
}

// Two keys' paths part before their digits run out, whatever their hashes are.
internal proof fn paths_part(hashes: [u32], first: u32, second: u32, route: [Int]) {
  require first != second,
    leads(route, key_path(hashes, first)),
    leads(route, key_path(hashes, second))
  claim route.size < max_levels

  if route.size >= max_levels {
    same_digits_same_key(first, hashes.get(first) else 0, second, hashes.get(second) else 0)
  }
}

proof fn same_digits_same_key(first: u32, first_hash: u32, second: u32, second_hash: u32) {
  spec one = full_path(first, first_hash)
  spec other = full_path(second, second_hash)

  require every level in 0..max_levels { digit_on(one, level) == digit_on(other, level) }

  claim first == second
}
