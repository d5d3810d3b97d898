// Why a version that a history gives out holds what its step does.

part of hamt

// `version` was given out for a step, whose version in the timeline is now `current`.
internal spec fn Store.stands_for(
  self,
  version: Version<K, V>,
  step: Int,
  current: Version<K, V>,
) -> Bool {
  version.is_like(current)
    and version.serial == @kept.serial_at(step)
    and (@kept.moved_root(step) else version.root) == current.root
}

internal proof fn stand_in_holds_the_same<K: Key + Copy + Owned, V: Owned>(
  store: Store<K, V>,
  version: Version<K, V>,
  step: Int,
  current: Version<K, V>,
) {
  require store.stands_for(version, step, current), store.kept.first <= step
  require store.owns(current), current.is_plain()
  claim store.owns(version) and version.size() == current.size()
  claim every key: K {
    identical(store.lookup(version, key), store.lookup(current, key))
  }

  kept_steps.serial_names_its_step(store.kept, step)
}
