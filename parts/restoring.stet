// Builds a map from what a snapshot holds.

part of expiring

// Returns a map with the entries of `saved`, or none if they contradict each other.
fn ExpiringMap.from_contents(take saved: Contents<K, V>) -> ExpiringMap<K, V>? {
  claim (result is not none) == (old saved).is_sound()
  claim if result is some(map) {
    every original: ExpiringMap<K, V> {
      if original.holds(old saved) { map.mirrors(original, (old saved).ids()) }
    }
  }

  checked = saved.checked() catch _ { return none }
  ExpiringMap.rebuild(checked)
}

// Returns the map that holds a snapshot's contents, with its indexes built afresh.
fn ExpiringMap.rebuild(take checked: Checked<K, V>) -> ExpiringMap<K, V> {
  spec saved = old checked.contents

  proved require checked.is_valid()
  claim result.holds(saved) and result.entries.next_id == saved.departed.size + saved.held.size

  Checked { contents, live_ids: ids } = take checked
  Contents { latest, departed, held } = take contents
  count = departed.size + held.size
  entries = Entries.of(held, count)
  dependents = Dependents.of(entries, departed)
  ExpiringMap { entries, dependents, ids, latest, departures: proof_only(SpecMap.of(departed)) }
}
