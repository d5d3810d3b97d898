// How versions are made from each other, and packed for a history's timeline.

part of hamt

// A version without its store's id or its serial.
internal type PackedVersion<K, V> { root: Node, entry_count: u32 }

internal fn Version.pack(self) -> PackedVersion<K, V> {
  PackedVersion { root: @root, entry_count: @entry_count }
}

// `sibling` is any version from the same store.
internal fn PackedVersion.unpack(self, sibling: Version<K, V>) -> Version<K, V> {
  sibling.edited(@root, @entry_count)
}

internal fn Version.root_node(self) -> Node { @root }

internal fn Version.with_serial(self, serial: Size) -> Version<K, V> { Version { ..self, serial } }

fn Version.edited(self, root: Node, entry_count: u32) -> Version<K, V> {
  Version { store_id: @store_id, root, entry_count }
}

// This version is `earlier`, with `count` more patches to its root.
internal spec fn Version.is_patched(self, earlier: Version<K, V>, count: Int) -> Bool {
  @store_id == earlier.store_id
    and @entry_count == earlier.entry_count
    and @serial == earlier.serial
    and u32(@root) == u32(earlier.root) + count
}

internal spec fn Version.is_plain(self) -> Bool { @serial == no_step }

// Packing this loses nothing that `sibling` doesn't have.
internal spec fn Version.can_pack(self, sibling: Version<K, V>) -> Bool {
  @is_plain() and @store_id == sibling.store_id
}

internal spec fn Version.is_like(self, other: Version<K, V>) -> Bool {
  @store_id == other.store_id and @entry_count == other.entry_count
}

// Whether this version's root is `earlier`'s with one more patch.
internal fn Version.is_next_after(self, earlier: Version<K, V>) -> Bool {
  u32(@root) == u64(u32(earlier.root)) + 1
}

// The version of the same size whose root is this one's with `count` more patches.
internal fn Version.after_patches(self, count: Int) -> Version<K, V> {
  Version { ..self, root: Node(u32(Int(@root) + count)) }
}
