// Finds the live entry under a key, and the entries that a new one would depend on.

part of expiring

fn ExpiringMap.live_id(self, key: K, now: Moment) -> Id? {
  claim result == @found(key, now)

  id = try @ids.get(key)

  // While no sweep is due, every entry is live.
  proof lives_until_due(self, id, now)
  if not @is_due(now) { return id }

  var walk = @walk_if_needed(now)
  if @is_live(id, now, edit walk) { id } else { none }
}

// Returns the entries that a new one under `key` would depend on.
fn ExpiringMap.parents_for(self, key: K, depends_on: [K], now: Moment) -> List<Id>
    fails BadDependency<K> {
  claim if succeeds { @finds_each(depends_on, result, now) }
  claim fails == any parent_key in depends_on { @refuses(key, parent_key, now) }
  claim if fails problem { @refusal(key, depends_on, now) == problem }
  claim if succeeds {
    every parent in result { @entries.by_id.has(parent) and @ids.get(key) != parent }
  }

  // The parents share one walk, since they may have most of their ancestors in common.
  replaced = @ids.get(key)
  var parents = List<Id>(), walk = @walk_if_needed(now, replaced)
  for done, parent_key in depends_on {
    invariant every earlier in depends_on[..done] { not @refuses(key, earlier, now) }

    // So far the walk has met only live entries, and not the one that's being replaced.
    invariant @can_go_by(walk, now)
    invariant if replaced is some(id) {
      if walk is some(visited) { not visited.has(id) } else { not @dependents.has_children(id) }
    }

    parent = @ids.get(parent_key) else fail :absent(parent_key)
    if not @is_live(parent, now, edit walk) { fail :absent(parent_key) }

    if replaced is some(id) {
      proof ancestors_have_children(self, parent, id)
      if parent == id or (walk is some(visited) and visited.has(id)) { fail :circular(parent_key) }
    }

    parents.push(parent)
  }

  parents
}

// The entries that a call has visited on its way over some ancestors. It's none in a call that
// needn't walk, and can go by each entry's own timer.
type Walk = Set<Id>?

// Until a parent ends, only an entry's own timer can end it. A call that replaces an entry also has
// to rule out a circle, but only an entry with children can be an ancestor.
inline fn ExpiringMap.walk_if_needed(self, now: Moment, replaced: Id? = none) -> Walk {
  claim match result {
    some(visited) => visited.is_empty()
    none =>
      not @has_ended_parent(now) and not (replaced is some(id) and @dependents.has_children(id))
  }

  is_needed = @has_ended_parent(now) or (replaced is some(id) and @dependents.has_children(id))
  if is_needed { Set<Id>() } else { none }
}

// An entry is live while its own timer and those of all its ancestors are running. That's worked
// out on each call, so a touch or a removal has nothing to pass on to an entry's descendants.
inline fn ExpiringMap.is_live(self, id: Id, now: Moment, edit walk: Walk) -> Bool {
  proved require @can_go_by(walk, now)
  claim result == @entries.lives(id, @time(now)) and (walk is none) == (old walk is none)
  claim if result { @can_go_by(walk, now) }
  claim if result and walk is some(visited) and old walk is some(earlier) {
    every other: Id {
      visited.has(other) == (earlier.has(other) or @entries.rests_on(id, other))
    }
  }

  if edit walk is some(visited) { return @entries.add_if_live(id, @time(now), edit visited) }
  proof lives_by_its_timer(self, id, now)
  @entries.is_running(id, @time(now))
}

// Returns true if the map holds an entry that depends on one that has ended.
fn ExpiringMap.has_ended_parent(self, now: Moment) -> Bool {
  claim result == any _, entry in @entries.by_id {
    any parent in entry.parents { not @entries.is_running(parent, @time(now)) }
  }

  prove every parent: Id {
    if @dependents.timer_end(parent) is not none {
      any _, entry in @entries.by_id { entry.parents.has(parent) }
    }
  } by {
    dependents.has_a_child(@dependents, parent)
  }

  prove if @dependents.first_orphan() is some(orphan) {
    @entries.by_id.get(orphan.id) is some(entry)
      and entry.parents.has(orphan.parent)
      and not @entries.is_running(orphan.parent, @time(now))
  }

  @dependents.has_ended_parent(@time(now))
}
