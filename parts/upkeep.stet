// Keeps the map's time, and keeps its indexes in step as entries are added and taken out.

part of expiring

// Returns the time that a call at `now` takes effect at, which never goes backward.
internal fn ExpiringMap.time(self, now: Moment) -> Moment {
  claim if @latest is some(latest) and latest > now { result == latest } else { result == now }

  max(now, @latest else now)
}

fn ExpiringMap.advance(edit self, now: Moment) {
  claim identical(self, ExpiringMap { ..old self, latest: old @time(now) })
  claim @has_the_ends_of(old self)

  proof entries.all_stay_lapsed(@entries, @entries, @latest else now, @time(now))
  @latest = @time(now)
}

// Adds an entry in place of any live one under its key, and returns the value that it replaced.
fn ExpiringMap.store(edit self, take entry: Entry<K, V>, now: Moment) -> V? {
  proved require entry.timer.touched == @time(now)
  proved require every parent in entry.parents {
    @entries.by_id.has(parent) and @ids.get(entry.key) != parent
  }

  claim identical(result, (old self).get(old entry.key, now))
    and @has_stored(old self, old entry.key, now)
  claim identical(@entries.by_id.get(old @entries.next_id), some(old entry))

  replaced = @remove(entry.key, now)
  spec time = @time(now)
  spec before = @entries
  id = @entries.next_id
  prove not @dependents.has_children(id) by {
    if @dependents.has_children(id) { dependents.has_a_child(@dependents, id) }
  }

  @ids[entry.key] = id
  @dependents.link(entry.parents, id, @entries)
  @entries.add(entry)
  proof entries.all_stay_lapsed(before, @entries, time, time)
  replaced
}

// Takes an entry that ended at `at` out of the map and all of its indexes.
fn ExpiringMap.take_out(edit self, id: Id, at: Moment) -> Entry<K, V> {
  proved require @entries.by_id.has(id) and @latest is some(latest) and at <= latest
  claim identical(some(result), (old @entries).by_id.get(id)) and not @entries.by_id.has(id)
  claim @entries.differs_only_at(old @entries, id) and @entries.next_id == old @entries.next_id
  claim every key: K {
    @ids.get(key) == if (old @ids).get(key) == id { none } else { (old @ids).get(key) }
  }

  claim @latest == old @latest and @handed_back == old @handed_back
  claim identical(@departures, (old @departures).with_entry(id, Departure { key: result.key, at }))

  entry = @entries.remove(id)
  if @ids.get(entry.key) == id { @ids.swap_remove(entry.key) }
  @dependents.unlink(entry.parents, id)
  @dependents.orphan_children(id, entry.key, at)
  @departures = proof_only(@departures.with_entry(id, Departure { key: entry.key, at }))
  proof entries.all_stay_lapsed(old @entries, @entries, @latest else at, @latest else at)
  entry
}
