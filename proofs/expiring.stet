// Lemmas about the map as a whole.

part of expiring

// A lookup returns the value of the entry that it should find, and otherwise none.
pub proof fn get_is_exact<K: Key + Copy + Owned, V: Owned>(
  map: ExpiringMap<K, V>,
  key: K,
  now: Moment,
) {
  claim match map.found(key, now) {
    some(id) => identical(map.get(key, now), some(map.entries.by_id[id].value))
    none => map.get(key, now) is none
  }
}

// What a sweep reports as an entry's end is when lookups stop finding it.
pub proof fn is_live_until_it_ends<K: Key + Copy + Owned, V: Owned>(
  map: ExpiringMap<K, V>,
  id: Id,
  now: Moment,
) {
  require map.entries.by_id.has(id)
  claim map.entries.lives(id, map.time(now)) == not map.has_ended(id, map.time(now))
  decreases id

  prove every parent in map.entries.by_id[id].parents {
    map.entries.lives(parent, map.time(now)) == not map.has_ended(parent, map.time(now))
  } by {
    if map.entries.by_id.has(parent) { is_live_until_it_ends(map, parent, now) }
  }
}

// While no sweep is due, every entry is live.
proof fn lives_until_due<K: Key + Copy + Owned, V: Owned>(
  map: ExpiringMap<K, V>,
  id: Id,
  now: Moment,
) {
  require map.entries.by_id.has(id)
  claim map.is_due(now) or map.entries.lives(id, map.time(now))
  decreases id

  if map.is_due(now) { return }
  prove every parent in map.entries.by_id[id].parents {
    map.entries.lives(parent, map.time(now))
  } by {
    lives_until_due(map, parent, now)
  }
}

// Until a parent ends, an entry is live for as long as its own timer runs.
proof fn lives_by_its_timer<K: Key + Copy + Owned, V: Owned>(
  map: ExpiringMap<K, V>,
  id: Id,
  now: Moment,
) {
  claim map.has_ended_parent(now)
    or map.entries.lives(id, map.time(now)) == map.entries.is_running(id, map.time(now))
  decreases id

  if map.has_ended_parent(now) { return }
  entry = map.entries.by_id.get(id) else return
  prove every parent in entry.parents { map.entries.lives(parent, map.time(now)) } by {
    lives_by_its_timer(map, parent, now)
  }
}

// A sweep is only due if some entry has lapsed.
proof fn has_lapsed_when_due<K: Key + Copy + Owned, V: Owned>(map: ExpiringMap<K, V>, now: Moment) {
  require map.is_due(now)
  claim any id, _ in map.entries.by_id { not map.entries.lives(id, map.time(now)) }

  if map.dependents.first_orphan() is some(orphan) {
    prove map.entries.by_id.has(orphan.id) and not map.entries.lives(orphan.id, map.time(now))
  }
}

proof fn ancestors_have_children<K: Key + Copy + Owned, V: Owned>(
  map: ExpiringMap<K, V>,
  id: Id,
  other: Id,
) {
  claim if map.entries.rests_on(id, other) { id == other or map.dependents.has_children(other) }
  decreases id

  if map.entries.by_id.get(id) is some(entry) {
    prove every parent in entry.parents {
      if map.entries.rests_on(parent, other) { map.dependents.has_children(other) }
    } by {
      ancestors_have_children(map, parent, other)
    }
  }
}

proof fn lists_what_is_found<K: Key + Copy + Owned, V: Owned>(
  map: ExpiringMap<K, V>,
  key: K,
  bound: Id,
  now: Moment,
) {
  claim map.entries.live_keys_below(bound, map.time(now)).count_of(key)
    == if map.found(key, now) is some(id) and id < bound { 1 } else { 0 }
  decreases bound

  if bound == 0 { return }
  lists_what_is_found(map, key, bound - 1, now)
  entries.all_stay_lapsed(map.entries, map.entries, map.latest else now, map.time(now))
}

proof fn none_ends_early<K: Key + Copy + Owned, V: Owned>(
  map: ExpiringMap<K, V>,
  id: Id,
  time: Moment,
) {
  require map.entries.by_id.has(id)
  claim if map.has_ended(id, time) { map.first_lapse() is some(first) and first <= time }
  decreases id

  prove every parent in map.entries.by_id[id].parents {
    if map.has_ended(parent, time) { map.first_lapse() is some(first) and first <= time }
  } by {
    if map.entries.by_id.has(parent) { none_ends_early(map, parent, time) }
  }
}

proof fn stays_ended<K: Key + Copy + Owned, V: Owned>(
  map: ExpiringMap<K, V>,
  id: Id,
  time: Moment,
  later: Moment,
) {
  claim if time <= later and map.has_ended(id, time) { map.has_ended(id, later) }
  decreases id

  entry = map.entries.by_id.get(id) else return
  prove every parent in entry.parents {
    if time <= later and map.has_ended(parent, time) { map.has_ended(parent, later) }
  } by {
    stays_ended(map, parent, time, later)
  }
}

// Whether each entry is as it was in `before`, or has left the map with a true record of its end.
spec fn ExpiringMap.records_true_ends(self, before: ExpiringMap<K, V>) -> Bool {
  every id: Id {
    (identical(@entries.by_id.get(id), before.entries.by_id.get(id))
        and identical(@departures.get(id), before.departures.get(id)))
      or (not @entries.by_id.has(id)
        and @departures.get(id) is some(departure)
        and before.key_of(id) == departure.key
        and before.ends_at(id, departure.at))
  }
}

proof fn keeps_all_ends<K: Key + Copy + Owned, V: Owned>(
  before: ExpiringMap<K, V>,
  after: ExpiringMap<K, V>,
) {
  require after.records_true_ends(before)
  claim after.has_the_ends_of(before)

  prove every id: Id, time: Moment { after.has_ended(id, time) == before.has_ended(id, time) } by {
    keeps_end(before, after, id, time)
  }
}

proof fn keeps_end<K: Key + Copy + Owned, V: Owned>(
  before: ExpiringMap<K, V>,
  after: ExpiringMap<K, V>,
  id: Id,
  time: Moment,
) {
  require after.records_true_ends(before)
  claim after.has_ended(id, time) == before.has_ended(id, time)
  decreases id

  if after.entries.by_id.get(id) is some(entry) {
    prove every parent in entry.parents {
      after.has_ended(parent, time) == before.has_ended(parent, time)
    } by {
      keeps_end(before, after, parent, time)
    }
  } else if after.departures.get(id) is some(departure) {
    stays_ended(before, id, departure.at, time)
  }
}

// However keys and values read back, only a clash of keys can make what a map saves contradict
// itself.
internal proof fn saves_sound_contents<K: Key + Copy + Owned, V: Owned>(
  map: ExpiringMap<K, V>,
  contents: Contents<K, V>,
) {
  require contents.has_the_shape_of(
    map.latest,
    map.dependents.departed_parents(),
    map.entries.by_id,
  )
  require if contents.latest is some(time) { contents.live_ones_are_newest(time) }
  claim contents.is_sound()

  prove every id, _ in contents.departed {
    any _, entry in contents.held { entry.parents.has(id) }
  } by {
    dependents.has_a_child(map.dependents, id)
  }
}
