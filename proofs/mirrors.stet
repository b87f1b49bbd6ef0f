// Lemmas about a map that mirrors another, as a restored one does.

part of expiring

// No call can tell the two apart by what's live, what's found or what's refused.
internal proof fn mirrors_look_alike<K: Key + Copy + Owned, V: Owned>(
  map: ExpiringMap<K, V>,
  original: ExpiringMap<K, V>,
  old_ids: [Id],
  now: Moment,
) {
  spec time = map.time(now)

  require map.mirrors(original, old_ids)

  claim every n, id in old_ids {
    map.entries.lives(n, time) == original.entries.lives(id, time)
  }

  claim every key: K {
    original.found(key, now) == if map.found(key, now) is some(n) { some(old_ids[n]) } else { none }
  }

  claim every key: K, parent: K {
    map.refuses(key, parent, now) == original.refuses(key, parent, now)
  }

  prove every n, id in old_ids {
    map.entries.lives(n, time) == original.entries.lives(id, time) and every m, other in old_ids {
      map.entries.rests_on(n, m) == original.entries.rests_on(id, other)
    }
  } by {
    mirrors_live_alike(map, original, old_ids, n, time)
  }

  entries.all_stay_lapsed(map.entries, map.entries, map.latest else now, time)
  entries.all_stay_lapsed(original.entries, original.entries, map.latest else now, time)
  prove every key: K {
    original.found(key, now) == if map.found(key, now) is some(n) { some(old_ids[n]) } else { none }
  }
}

proof fn mirrors_live_alike<K: Key + Copy + Owned, V: Owned>(
  map: ExpiringMap<K, V>,
  original: ExpiringMap<K, V>,
  old_ids: [Id],
  n: Id,
  time: Moment,
) {
  require map.mirrors(original, old_ids) and n < old_ids.size
  claim map.entries.lives(n, time) == original.entries.lives(old_ids[n], time)
  claim every m, other in old_ids {
    map.entries.rests_on(n, m) == original.entries.rests_on(old_ids[n], other)
  }

  decreases n

  entry = map.entries.by_id.get(n) else return
  prove every parent in entry.parents {
    map.entries.lives(parent, time) == original.entries.lives(old_ids[parent], time)
      and every m, other in old_ids {
        map.entries.rests_on(parent, m) == original.entries.rests_on(old_ids[parent], other)
      }
  } by {
    mirrors_live_alike(map, original, old_ids, parent, time)
  }
}

// Each entry, held or not, has the same key and the same end in both. Those and its timer decide
// what a sweep may report of it, and when.
internal proof fn mirrors_end_alike<K: Key + Copy + Owned, V: Owned>(
  map: ExpiringMap<K, V>,
  original: ExpiringMap<K, V>,
  old_ids: [Id],
  n: Id,
  time: Moment,
) {
  require map.mirrors(original, old_ids) and n < old_ids.size
  claim map.key_of(n) == original.key_of(old_ids[n])
  claim map.has_ended(n, time) == original.has_ended(old_ids[n], time)
  decreases n

  entry = map.entries.by_id.get(n) else return
  prove every parent in entry.parents {
    map.has_ended(parent, time) == original.has_ended(old_ids[parent], time)
  } by {
    mirrors_end_alike(map, original, old_ids, parent, time)
  }
}

internal proof fn mirrors_list_alike<K: Key + Copy + Owned, V: Owned>(
  map: ExpiringMap<K, V>,
  original: ExpiringMap<K, V>,
  old_ids: [Id],
  count: Id,
  time: Moment,
) {
  spec bound = old_ids.get(count) else original.entries.next_id

  require map.mirrors(original, old_ids) and count <= old_ids.size

  claim identical(
    map.entries.live_keys_below(count, time),
    original.entries.live_keys_below(bound, time),
  )

  decreases count

  if count == 0 {
    entries.gap_adds_no_keys(original.entries, 0, bound, time)
    return
  }

  mirrors_list_alike(map, original, old_ids, count - 1, time)
  mirrors_live_alike(map, original, old_ids, count - 1, time)
  entries.gap_adds_no_keys(original.entries, old_ids[count - 1] + 1, bound, time)
}

// Both maps store an entry under `key`, which takes them from `before` to `after`.
internal proof fn mirrors_store_alike<K: Key + Copy + Owned, V: Owned>(
  before: ExpiringMap<K, V>,
  original_before: ExpiringMap<K, V>,
  after: ExpiringMap<K, V>,
  original_after: ExpiringMap<K, V>,
  old_ids: [Id],
  key: K,
  now: Moment,
) {
  spec added = original_before.entries.next_id
  spec ids = old_ids + [added]

  require before.mirrors(original_before, old_ids)
  require after.has_stored(before, key, now)
    and original_after.has_stored(original_before, key, now)
  require snapshots.is_renumbered_entry(
    after.entries.by_id.get(old_ids.size),
    original_after.entries.by_id.get(added),
    old_ids,
  )
  require after.entries.by_id.has(old_ids.size)

  claim after.mirrors(original_after, ids)

  mirrors_look_alike(before, original_before, old_ids, now)
  prove every id, _ in original_after.entries.by_id { id == added or old_ids.has(id) }
  prove every n, id in old_ids {
    snapshots.is_renumbered_entry(
      after.entries.by_id.get(n),
      original_after.entries.by_id.get(id),
      old_ids,
    )
  }
}
