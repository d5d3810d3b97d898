// A persistent hash trie. A Store holds every version of a map, and a Version is a small handle to
// one of them. An edit returns a new version, which shares all but one path with the old one.
//
// This file has the public calls, and store/ has how they work.
//
// Nothing can be promised of a version from another store, so most claims in this package have a
// condition. Where it's used more than once, it's named `is_fair`. `stet doc FILE --code` prints a
// file without its claims and proofs.

pub module

import splitmix
import ./diff as differences
import ./hashing
import ./kept_steps { KeptSteps }
import ./keys { Keys }
import ./renumbering { Renumbering }
import ./slots { Edit, Entry, Node, absent, write_of }
import ./subtrees
import ./trie { Place, Trie }
import ./values { Values }
import ./walk { Walk }

part store/versions, store/reads, store/edits, store/batches, store/cuts, store/specs
part proofs/store, proofs/batches, proofs/changes, proofs/versions

// The words of nodes, the keys and the writes all have 31-bit numbers.
const max_capacity = 1 << 31

type Capacity = Int where 0 <= it <= max_capacity

// Holds any number of versions of a map from K to V, and frees them all when it's dropped.
//
// It's unique, because two copies would go on to give the same handles to different versions.
pub unique type Store<K: Key + Copy + Owned, V: Owned> {
  id: u32,
  hash_of: fn(K) -> u32,
  trie: Trie,
  keys: Keys<K>,
  values: Values<V>,
  internal readonly kept: KeptSteps,
  batch_start: Size? = none,          // How many keys there were when the open batch began.
  capacity: Capacity = max_capacity,  // Only tests lower this.
}
  claim @values.columns.size == @keys.size()
  claim @sealed_keys() <= @keys.size()

  // `apply` claims more than this itself, and proved.stet covers `batch` and so `take_back`. No
  // claim is true of them for every closure, since one could swap the batches of two stores with
  // one id.
  // The last five are a history's cuts, which no caller can make on a store.
  claim every method except [
    batch,
    take_back,
    apply,
    forget_before,
    rewind_to,
    drop_written,
    start_replay,
    finish_replay,
  ] { @keeps(old self) }

// One version of a map, which never changes. Use it only with the store that it came from.
pub type Version<K, V> {
  store_id: u32,
  root: Node,
  entry_count: u32,       // How many keys have a value.
  serial: Int = no_step,  // Names the step that a history gave it out for.
}

// The serial of a version that no cut affects.
const no_step = -1

// The number of keys in this version.
pub fn Version.size(self) -> Size { @entry_count }

// A store has room for 16 GiB of nodes, which is some 380 million changes to a map of 5,000 keys,
// and for two billion values.
pub data Full {}

Full is Shown {
  fn text(self) -> Text { "the store has no room for another change" }
}

// Makes a store whose keys are hashed by `hash_of`, which has to give equal keys the same hash.
//
// Using a version with a store that has another id panics. The id is drawn at random unless you
// give one, so this needs the grant `may use Random`.
pub fn Store.new(take hash_of: fn(K) -> u32, id: u32? = none) -> Store<K, V> uses Random {
  claim result.is_valid() and result.is_new()

  Store.with_id(hash_of, id else u32(Random.below(1 << 32)))
}

// The same, with no need for that grant. Give each store its own id, since two that share one take
// each other's versions, and can then give wrong answers.
pub fn Store.with_id(take hash_of: fn(K) -> u32, id: u32) -> Store<K, V> {
  claim result.is_valid() and result.is_new()

  Store {
    id,
    hash_of,
    trie: Trie.new(),
    keys: Keys.new(),
    values: Values.new(),
    kept: KeptSteps.new(),
  }
}

// Hashes for the usual keys. They're the same in every run, so someone could choose keys that
// collide. That would slow a store down, but wouldn't change its answers.
pub fn hash_int(key: Int) -> u32 { u32.wrap(splitmix.mix(u64.wrap(key))) }

pub fn hash_text(key: Str) -> u32 { hashing.of_bytes(key) }

// The bytes that all versions use together, apart from their keys and values and any spare room.
pub fn Store.trie_bytes(self) -> Int { @trie.byte_count() }

// The version that has no keys.
pub fn Store.empty(self) -> Version<K, V> {
  claim result.size() == 0 and result.is_plain()
  claim if @is_valid() {
    @owns(result) and every key: K { @lookup(result, key) is none }
  }

  claim if @is_valid() {
    every number: u32 { @write_in(result, number) == absent }
  }

  Version { store_id: @id, root: slots.empty_node, entry_count: 0 }
}

// Whether a version is this store's own, and isn't that of a step which its history has dropped.
// Every other call panics on a version that isn't accepted.
pub fn Store.accepts(self, version: Version<K, V>) -> Bool {
  claim result == not @refuses(version)

  version.store_id == @id and @kept_root(version) is not none
}

pub fn Store.get(self, version: Version<K, V>, key: K) -> read V? {
  from self
  claim if @is_valid() and @owns(version) { identical(result, @lookup(version, key)) }

  @value_of(try @entry_of(version, key))
}

pub fn Store.has(self, version: Version<K, V>, key: K) -> Bool {
  claim if @is_valid() and @owns(version) { result == (@lookup(version, key) is not none) }

  @get(version, key) is not none
}

// Lists a version's keys and values without copying them, in no particular order.
pub fn Store.entries(self, version: Version<K, V>) -> Entries<K, V> {
  Entries { store: self, walk: Walk.new(@root_of(version)) }
}

pub type Entries<K: Key + Copy + Owned, V: Owned> { store: read Store<K, V>, walk: Walk }

pub Entries<K, V> is Iterator {
  fn next(edit self) -> (read K, read V)? {
    entry = try @walk.next(
      @store.trie.nodes,
      soon => @store.values.prefetch(soon.key_number(), soon.write()),
    )
    (@store.key_of(entry), @store.value_of(entry))
  }
}

// Returns a version like this one, but in which `key` has `value`.
pub fn Store.put(edit self, version: Version<K, V>, key: K, take value: V) -> Version<K, V>
    fails Full {
  claim if fails { identical(self, old self) and @is_nearly_full() }

  claim if succeeds and (old self).is_valid() and (old self).owns(version) {
    @remembers(old self) and @is_edit(version, result, key, value)
  }

  @put_and_tell(version, key, value).0
}

// Returns a version like this one, but without `key`. If the key isn't there, that's this version.
pub fn Store.remove(edit self, version: Version<K, V>, key: K) -> Version<K, V> fails Full {
  claim if fails { identical(self, old self) and @is_nearly_full() }

  claim if succeeds and (old self).is_valid() and (old self).owns(version) {
    @remembers(old self) and @is_edit(version, result, key, none)
  }

  @remove_and_tell(version, key)?.0 else version
}

// Lets `change` make any number of edits to a version, and returns the result as one new version.
// Each node is copied at most once, however many of the edits touch it.
//
// If `change` fails, so does this, and none of its edits is kept. The store may be left with more
// spare room, in proportion to what it holds.
pub inline fn Store.batch<K: Key + Copy + Owned, V: Owned, E>(
  edit self,
  version: Version<K, V>,
  change: fn(edit Batch<K, V>) fails E,
) -> Version<K, V> fails E {
  start: ProofOnly<Store<K, V>> = proof_only(self)
  @open_batch(version)

  // The batch holds the store meanwhile, so nothing else can get a version with fresh nodes.
  stand_in = Store<K, V>.with_id(@hash_of, @id)
  var batch = Batch { store: replace(edit self, stand_in), entry_count: version.entry_count }
  change(edit batch) catch failure {
    @take_back(batch)
    @abandon_batch(start, version)
    fail failure
  }

  entry_count = batch.entry_count
  @take_back(batch)
  @seal_batch(start, version, entry_count)
}

// A version that's still being edited.
pub unique type Batch<K: Key + Copy + Owned, V: Owned> { store: Store<K, V>, entry_count: u32 }
  claim every method {
    if (old self).is_valid() { @continues(old self) }
  }

pub fn Batch.size(self) -> Size { @entry_count }

pub fn Batch.get(self, key: K) -> read V? {
  from self

  claim if @is_valid() { identical(result, @lookup(key)) }

  @store.value_of(try @store.entry_in_batch(key))
}

pub fn Batch.has(self, key: K) -> Bool {
  claim if @is_valid() { result == (@lookup(key) is not none) }

  @store.entry_in_batch(key) is not none
}

pub fn Batch.put(edit self, key: K, take value: V) fails Full {
  claim if fails { identical(self, old self) and @is_nearly_full() }
  claim if succeeds and (old self).is_valid() { @is_edit(old self, key, value) }

  is_new = @store.put_in_batch(key, value)
  @entry_count += u32(is_new)
}

pub fn Batch.remove(edit self, key: K) fails Full {
  claim if fails { identical(self, old self) and @is_nearly_full() }
  claim if succeeds and (old self).is_valid() { @is_edit(old self, key, none) }

  if @store.remove_in_batch(key) { @entry_count -= 1 }
}

// What happened to one key. `changed` has the value before, and then the value after.
pub type Change<K, V> = added(K, V) | changed(K, V, V) | removed(K, V)

// Lists each key that differs between two versions once, in no particular order. It skips what the
// versions share, so its time depends on the edits that separate them, and not on their size.
//
// V has to be a Key, since `==` isn't exact for other types: it takes -0.0 for 0.0, and ignores a
// Map's order. For those, use `diff_by`.
pub fn Store.diff<K: Key + Copy + Owned, V: Key + Copy + Owned>(
  self,
  before: Version<K, V>,
  after: Version<K, V>,
) -> List<Change<K, V>> {
  claim if @is_valid() and @owns(before) and @owns(after) { @is_diff(result, before, after) }

  @diff_by(before, after, (first, second) => first == second)
}

// Like `diff`, but `is_same` says whether a key that was written again still has the same value.
pub fn Store.diff_by<K: Key + Copy + Owned, V: Copy + Owned>(
  self,
  before: Version<K, V>,
  after: Version<K, V>,
  is_same: fn(V, V) -> Bool,
) -> List<Change<K, V>> {
  spec is_fair = @is_valid() and @owns(before) and @owns(after)
  claim if is_fair and every first: V {
    every second: V {
      if is_same(first, second) returns same { same == identical(first, second) }
    }
  } {
    @is_diff(result, before, after)
  }

  edits = @edits_between(before, after)
  proof if is_fair { edits_make_a_diff(self, edits, before, after) }
  @describe(edits.size, at => edits[at], is_same, proof_only(edits))
}

// Makes the changes in one batch. They may come from another store, and the values that they give
// for before aren't checked, so this can also carry a diff over to some third version.
pub fn Store.apply<K: Key + Copy + Owned, V: Copy + Owned>(
  edit self,
  version: Version<K, V>,
  changes: [Change<K, V>],
) -> Version<K, V> fails Full {
  spec is_fair = (old self).is_valid() and (old self).owns(version)
  claim if is_fair { @remembers(old self) }
  claim if is_fair and fails { @has_only_what_was_in(old self) }
  claim if is_fair and succeeds {
    @owns(result) and every key: K {
      identical(@lookup(result, key), after_changes(changes, key, (old self).lookup(version, key)))
    }
  }

  @batch(version, (edit batch) => {
    spec opened = batch
    for done, change in changes {
      invariant if opened.is_valid() {
        batch.continues(opened) and every key: K {
          identical(batch.lookup(key), after_changes(changes[..done], key, opened.lookup(key)))
        }
      }

      match change {
        :added(key, value) | :changed(key, _, value) => batch.put(key, value)
        :removed(key, _) => batch.remove(key)
      }
    }
  })
}
