// Lemmas about liveness. Each is an induction from an entry to its parents, which have lower ids.

part of entries

// Whether a set has the parents of each of its members.
pub spec fn Entries.is_closed(self, ids: Set<Id>) -> Bool {
  every id in ids {
    if @by_id.get(id) is some(entry) {
      every parent in entry.parents { ids.has(parent) }
    }
  }
}

proof fn closed_set_lives<K: Copy + Owned, V: Owned>(
  entries: Entries<K, V>,
  ids: Set<Id>,
  id: Id,
  time: Moment,
) {
  require entries.is_closed(ids) and ids.has(id)
  require every member in ids {
    entries.by_id.get(member) is some(entry) and entry.timer.allows(time)
  }

  claim entries.lives(id, time)
  decreases id

  prove every parent in entries.by_id[id].parents { entries.lives(parent, time) } by {
    closed_set_lives(entries, ids, parent, time)
  }
}

// Taking out an entry that has lapsed makes no difference to which are live.
pub proof fn dropping_lapsed_changes_nothing<K: Copy + Owned, V: Owned>(
  before: Entries<K, V>,
  after: Entries<K, V>,
  dropped: Id,
  id: Id,
  time: Moment,
) {
  require after.differs_only_at(before, dropped) and not after.by_id.has(dropped)
  require not before.lives(dropped, time)
  claim after.lives(id, time) == before.lives(id, time)
  decreases id

  if before.by_id.get(id) is some(entry) {
    prove every parent in entry.parents {
      after.lives(parent, time) == before.lives(parent, time)
    } by {
      dropping_lapsed_changes_nothing(before, after, dropped, parent, time)
    }
  }
}

proof fn closed_set_has_ancestors<K: Copy + Owned, V: Owned>(
  entries: Entries<K, V>,
  ids: Set<Id>,
  id: Id,
  other: Id,
) {
  require entries.is_closed(ids) and ids.has(id)
  claim if entries.rests_on(id, other) { ids.has(other) }
  decreases id

  if entries.by_id.get(id) is some(entry) {
    prove every parent in entry.parents {
      if entries.rests_on(parent, other) { ids.has(other) }
    } by {
      closed_set_has_ancestors(entries, ids, parent, other)
    }
  }
}

pub proof fn ancestors_live<K: Copy + Owned, V: Owned>(
  entries: Entries<K, V>,
  id: Id,
  other: Id,
  time: Moment,
) {
  claim if entries.lives(id, time) and entries.rests_on(id, other) { entries.lives(other, time) }
  decreases id

  entry = entries.by_id.get(id) else return
  prove every parent in entry.parents {
    if entries.lives(parent, time) and entries.rests_on(parent, other) {
      entries.lives(other, time)
    }
  } by {
    ancestors_live(entries, parent, other, time)
  }
}

// Whether, of the entries in `before`, only those that were live at `now` have had their timers
// changed. Any may have been taken out.
pub spec fn Entries.follows(self, before: Entries<K, V>, now: Moment) -> Bool {
  every id, entry in @by_id {
    id >= before.next_id
      or (before.by_id.get(id) is some(earlier)
        and entry.parents == earlier.parents
        and (entry.timer == earlier.timer or before.lives(id, now)))
  }
}

pub proof fn stays_lapsed<K: Copy + Owned, V: Owned>(
  before: Entries<K, V>,
  after: Entries<K, V>,
  id: Id,
  now: Moment,
  later: Moment,
) {
  require after.follows(before, now) and id < before.next_id and now <= later
  claim if after.lives(id, later) { before.lives(id, now) }
  decreases id

  entry = after.by_id.get(id) else return
  prove every parent in entry.parents {
    if after.lives(parent, later) { before.lives(parent, now) }
  } by {
    stays_lapsed(before, after, parent, now, later)
  }
}
