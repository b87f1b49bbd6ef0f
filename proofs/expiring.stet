// Lemmas about the map as a whole.

part of expiring

// A lookup returns the value of the entry that it should find, and otherwise none.
pub proof fn get_is_exact<K: Key + Copy + Owned, V: Owned>(
  map: ExpiringMap<K, V>,
  key: K,
  now: Moment,
) {
  claim match map.found(key, now) {
    some(id) => identical(map.get(key, now), some(map.entries.by_id[id].value))
    none => map.get(key, now) is none
  }
}

// While no sweep is due, every entry is live.
proof fn lives_until_due<K: Key + Copy + Owned, V: Owned>(
  map: ExpiringMap<K, V>,
  id: Id,
  now: Moment,
) {
  require map.entries.by_id.has(id)
  claim map.is_due(now) or map.entries.lives(id, map.time(now))
  decreases id

  if map.is_due(now) { return }
  prove every parent in map.entries.by_id[id].parents {
    map.entries.lives(parent, map.time(now))
  } by {
    lives_until_due(map, parent, now)
  }
}

// A sweep is only due if some entry has lapsed.
proof fn has_lapsed_when_due<K: Key + Copy + Owned, V: Owned>(map: ExpiringMap<K, V>, now: Moment) {
  require map.is_due(now)
  claim any id, _ in map.entries.by_id { not map.entries.lives(id, map.time(now)) }

  if map.entries.first_end() is some((_, id)) { prove map.entries.by_id.has(id) }
  if map.dependents.first_orphan() is some(orphan) {
    prove map.entries.by_id.has(orphan.id) and not map.entries.lives(orphan.id, map.time(now))
  }
}

proof fn ancestors_have_children<K: Key + Copy + Owned, V: Owned>(
  map: ExpiringMap<K, V>,
  id: Id,
  other: Id,
) {
  claim if map.entries.rests_on(id, other) { id == other or map.dependents.has_children(other) }
  decreases id

  if map.entries.by_id.get(id) is some(entry) {
    prove every parent in entry.parents {
      if map.entries.rests_on(parent, other) { map.dependents.has_children(other) }
    } by {
      ancestors_have_children(map, parent, other)
    }
  }
}

proof fn lists_what_is_found<K: Key + Copy + Owned, V: Owned>(
  map: ExpiringMap<K, V>,
  key: K,
  bound: Id,
  now: Moment,
) {
  claim map.entries.live_keys_below(bound, map.time(now)).count_of(key)
    == if map.found(key, now) is some(id) and id < bound { 1 } else { 0 }
  decreases bound

  if bound == 0 { return }
  lists_what_is_found(map, key, bound - 1, now)
  entries.all_stay_lapsed(map.entries, map.entries, map.latest else now, map.time(now))
}
