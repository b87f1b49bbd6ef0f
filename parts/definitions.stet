// The definitions that the map's claims are written in terms of. They're never compiled.

part of expiring

// Whether `contents` are what a snapshot of this map should hold.
internal spec fn ExpiringMap.holds(self, contents: Contents<K, V>) -> Bool {
  @latest == contents.latest and every id: Id {
    identical(@entries.by_id.get(id), contents.held.get(id))
      and @dependents.records(id, contents.departed.get(id))
  }
}

// Whether this map is `original` with other ids in the same order, where `n` was `old_ids[n]`. It
// has the same time and entries, and knows the same of each parent that has left.
internal spec fn ExpiringMap.mirrors(self, original: ExpiringMap<K, V>, old_ids: [Id]) -> Bool {
  @latest == original.latest
    and @entries.next_id == old_ids.size
    and snapshots.is_ascending(old_ids)
    and (every id, _ in original.entries.by_id { old_ids.has(id) })
    and every n, id in old_ids {
      id < original.entries.next_id
        and snapshots.is_renumbered_entry(
          @entries.by_id.get(n),
          original.entries.by_id.get(id),
          old_ids,
        )
        and (@entries.by_id.has(n) or identical(@departures.get(n), original.departures.get(id)))
    }
}

// The entry that a lookup should find: the newest under its key, if that's live.
internal spec fn ExpiringMap.found(self, key: K, now: Moment) -> Id? {
  if @ids.get(key) is some(id) and @entries.lives(id, @time(now)) { some(id) } else { none }
}

// Whether a call can tell what's live from `walk`: it has visited only live entries, with all of
// their ancestors, or else no walk is needed.
spec fn ExpiringMap.can_go_by(self, walk: Walk, now: Moment) -> Bool {
  match walk {
    some(visited) => @entries.is_live_lineage(visited, @time(now))
    none => not @has_ended_parent(now)
  }
}

spec fn ExpiringMap.finds_each(self, keys: [K], ids: [Id], now: Moment) -> Bool {
  ids.size == keys.size and every i, key in keys { @found(key, now) == ids[i] }
}

// Whether a new entry under `key` can't depend on `parent_key`.
internal spec fn ExpiringMap.refuses(self, key: K, parent_key: K, now: Moment) -> Bool {
  parent = @found(parent_key, now) else return true
  @found(key, now) is some(replaced) and @entries.rests_on(parent, replaced)
}

// A refusal names the first key in `depends_on` that's at fault.
internal spec fn ExpiringMap.refusal(
  self,
  key: K,
  depends_on: [K],
  now: Moment,
) -> BadDependency<K>? {
  at_fault = depends_on[try depends_on.find_where(parent_key => @refuses(key, parent_key, now))]
  if @found(at_fault, now) is none { :absent(at_fault) } else { :circular(at_fault) }
}

// Whether the entry `id` has ended by `time`, which may be in the past: it has reached one of its
// own limits, or has left the map, or something that it depends on has ended.
spec fn ExpiringMap.has_ended(self, id: Id, time: Moment) -> Bool {
  decreases id

  entry = @entries.by_id.get(id)
    else return @departures.get(id) is some(departure) and departure.at <= time
  not entry.timer.allows(time)
    or any parent in entry.parents { parent < id and @has_ended(parent, time) }
}

// Whether `at` is the first moment by which the entry `id` has ended.
spec fn ExpiringMap.ends_at(self, id: Id, at: Moment) -> Bool {
  @has_ended(id, at) and every earlier: Moment { earlier >= at or not @has_ended(id, earlier) }
}

// Whether no entry that's held ends before `at`.
spec fn ExpiringMap.lasts_until(self, at: Moment) -> Bool {
  every id: Id, earlier: Moment {
    if @entries.by_id.has(id) and earlier < at { not @has_ended(id, earlier) }
  }
}

spec fn ExpiringMap.key_of(self, id: Id) -> K? {
  if @entries.by_id.get(id) is some(entry) { some(entry.key) } else { @departures.get(id)?.key }
}

// Whether `reason` is the first of those that ended `entry` at `at`.
spec fn ExpiringMap.is_first_reason(
  self,
  entry: Entry<K, V>,
  reason: Reason<K>,
  at: Moment,
) -> Bool {
  match reason {
    :deadline => entry.timer.deadline == at
    :idle => entry.timer.idle is some(idle)
      and entry.timer.touched + idle == at
      and entry.timer.deadline != at
    :dependency(key) => entry.timer.allows(at)
      and any parent in entry.parents { @key_of(parent) == key and @has_ended(parent, at) }
  }
}

// Whether `lapsed` is a true report of the entry `id`, which isn't live at `now`.
spec fn ExpiringMap.is_reported_by(self, id: Id, lapsed: Lapsed<K, V>, now: Moment) -> Bool {
  @entries.by_id.get(id) is some(entry)
    and not @entries.lives(id, now)
    and lapsed.key == entry.key
    and identical(lapsed.value, entry.value)
    and lapsed.at <= now
    and @ends_at(id, lapsed.at)
    and @is_first_reason(entry, lapsed.reason, lapsed.at)
    and if lapsed.reason is :dependency(_) {
      any parent in entry.parents { not @entries.lives(parent, now) }
    }
}

// Whether each entry, held or not, has the same key and the same end as in `before`.
spec fn ExpiringMap.has_the_ends_of(self, before: ExpiringMap<K, V>) -> Bool {
  (every id: Id { @key_of(id) == before.key_of(id) })
    and every id: Id, time: Moment { @has_ended(id, time) == before.has_ended(id, time) }
}

// Whether the map's time is that of `before`, moved on no further than the last of `lapsed`.
spec fn ExpiringMap.has_the_time_of(
  self,
  before: ExpiringMap<K, V>,
  lapsed: [Lapsed<K, V>],
) -> Bool {
  @latest == if lapsed.last() is some(last) { some(before.time(last.at)) } else { before.latest }
}

// Whether this is `before` without the entries that have been handed back since, and no lookup from
// the map's time on could tell the difference.
spec fn ExpiringMap.is_swept_from(self, before: ExpiringMap<K, V>) -> Bool {
  before.handed_back.is_prefix_of(@handed_back)
    and @entries.next_id == before.entries.next_id
    and (every id: Id {
      @handed_back.has(id) or identical(@entries.by_id.get(id), before.entries.by_id.get(id))
    })
    and (every key: K {
      @ids.get(key)
        == if before.ids.get(key) is some(id) and @entries.by_id.has(id) { some(id) } else { none }
    })
    and every id: Id, later: Moment {
      @entries.lives(id, @time(later)) == before.entries.lives(id, @time(later))
    }
}

// Whether this is `before` at the time `now`, without the live entry under `key` if it had one. All
// of its other entries are kept as they were, lapsed or not.
spec fn ExpiringMap.keeps_the_rest_of(
  self,
  before: ExpiringMap<K, V>,
  key: K,
  now: Moment,
) -> Bool {
  @latest == before.time(now)
    and @handed_back == before.handed_back
    and identical(@departures, match before.found(key, now) {
      some(id) => before.departures.with_entry(id, Departure { key, at: before.time(now) })
      none => before.departures
    })
    and (every other: K { other == key or @ids.get(other) == before.ids.get(other) })
    and every id: Id {
      if before.found(key, now) == id {
        not @entries.by_id.has(id)
      } else {
        id == before.entries.next_id
          or identical(@entries.by_id.get(id), before.entries.by_id.get(id))
      }
    }
}

// Whether this is `before` at the time `now`, without the live entries under `keys`, which all
// ended then. All of its other entries are kept as they were, lapsed or not.
spec fn ExpiringMap.has_removed(self, before: ExpiringMap<K, V>, keys: [K], now: Moment) -> Bool {
  @latest == before.time(now)
    and @handed_back == before.handed_back
    and @entries.next_id == before.entries.next_id
    and (every key: K {
      @ids.get(key) == if keys.has(key) { none } else { before.ids.get(key) }
    })
    and every id: Id {
      if before.entries.by_id.get(id) is some(entry)
          and before.found(entry.key, now) == id
          and keys.has(entry.key) {
        not @entries.by_id.has(id)
          and identical(
            @departures.get(id),
            some(Departure { key: entry.key, at: before.time(now) }),
          )
      } else {
        identical(@entries.by_id.get(id), before.entries.by_id.get(id))
          and identical(@departures.get(id), before.departures.get(id))
      }
    }
}

// Whether this is `before` with a new entry in place of any live one under `key`.
spec fn ExpiringMap.has_stored(self, before: ExpiringMap<K, V>, key: K, now: Moment) -> Bool {
  @keeps_the_rest_of(before, key, now)
    and @ids.get(key) == before.entries.next_id
    and @entries.next_id == before.entries.next_id + 1
}
