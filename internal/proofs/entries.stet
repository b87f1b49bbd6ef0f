// Lemmas about liveness. Each is an induction from an entry to its parents, which have lower ids.

part of entries

// Whether a set has the parents of each of its members.
pub spec fn Entries.is_closed(self, ids: Set<Id>) -> Bool {
  every id in ids {
    if @by_id.get(id) is some(entry) {
      every parent in entry.parents { ids.has(parent) }
    }
  }
}

// Whether a set has only live entries, and has their ancestors too.
pub spec fn Entries.is_live_lineage(self, ids: Set<Id>, time: Moment) -> Bool {
  @is_closed(ids) and every id in ids { @lives(id, time) }
}

proof fn closed_set_lives<K: Copy + Owned, V: Owned>(
  entries: Entries<K, V>,
  ids: Set<Id>,
  id: Id,
  time: Moment,
) {
  require entries.is_closed(ids) and ids.has(id)
  require every member in ids {
    entries.by_id.get(member) is some(entry) and entry.timer.allows(time)
  }

  claim entries.lives(id, time)
  decreases id

  prove every parent in entries.by_id[id].parents { entries.lives(parent, time) } by {
    closed_set_lives(entries, ids, parent, time)
  }
}

// Whether these are the entries of `full`, but for some that aren't live at `now`.
pub spec fn Entries.lacks_only_lapsed(self, full: Entries<K, V>, now: Moment) -> Bool {
  every id: Id {
    identical(@by_id.get(id), full.by_id.get(id))
      or (not @by_id.has(id) and not full.lives(id, now))
  }
}

// Taking out entries that have lapsed makes no difference to which are live, or to what those rest
// on.
pub proof fn dropping_lapsed_changes_nothing<K: Copy + Owned, V: Owned>(
  full: Entries<K, V>,
  swept: Entries<K, V>,
  id: Id,
  time: Moment,
) {
  require swept.lacks_only_lapsed(full, time)
  claim swept.lives(id, time) == full.lives(id, time)
  claim every other: Id {
    if full.lives(id, time) { swept.rests_on(id, other) == full.rests_on(id, other) }
  }

  decreases id

  entry = full.by_id.get(id) else return
  prove every parent in entry.parents {
    swept.lives(parent, time) == full.lives(parent, time) and every other: Id {
      if full.lives(parent, time) {
        swept.rests_on(parent, other) == full.rests_on(parent, other)
      }
    }
  } by {
    dropping_lapsed_changes_nothing(full, swept, parent, time)
  }
}

proof fn closed_set_has_ancestors<K: Copy + Owned, V: Owned>(
  entries: Entries<K, V>,
  ids: Set<Id>,
  id: Id,
  other: Id,
) {
  require entries.is_closed(ids) and ids.has(id)
  claim if entries.rests_on(id, other) { ids.has(other) }
  decreases id

  if entries.by_id.get(id) is some(entry) {
    prove every parent in entry.parents {
      if entries.rests_on(parent, other) { ids.has(other) }
    } by {
      closed_set_has_ancestors(entries, ids, parent, other)
    }
  }
}

pub proof fn ancestors_live<K: Copy + Owned, V: Owned>(
  entries: Entries<K, V>,
  id: Id,
  other: Id,
  time: Moment,
) {
  claim if entries.lives(id, time) and entries.rests_on(id, other) { entries.lives(other, time) }
  decreases id

  entry = entries.by_id.get(id) else return
  prove every parent in entry.parents {
    if entries.lives(parent, time) and entries.rests_on(parent, other) {
      entries.lives(other, time)
    }
  } by {
    ancestors_live(entries, parent, other, time)
  }
}

// Whether, of the entries in `before`, only those that were live at `now` have had their timers
// changed. Any may have been taken out.
pub spec fn Entries.follows(self, before: Entries<K, V>, now: Moment) -> Bool {
  every id, entry in @by_id {
    id >= before.next_id
      or (before.by_id.get(id) is some(earlier)
        and entry.parents == earlier.parents
        and (entry.timer == earlier.timer or before.lives(id, now)))
  }
}

pub proof fn stays_lapsed<K: Copy + Owned, V: Owned>(
  before: Entries<K, V>,
  after: Entries<K, V>,
  id: Id,
  now: Moment,
  later: Moment,
) {
  require after.follows(before, now) and id < before.next_id and now <= later
  claim if after.lives(id, later) { before.lives(id, now) }
  decreases id

  entry = after.by_id.get(id) else return
  prove every parent in entry.parents {
    if after.lives(parent, later) { before.lives(parent, now) }
  } by {
    stays_lapsed(before, after, parent, now, later)
  }
}

// The same, for all of the entries at once.
pub proof fn all_stay_lapsed<K: Copy + Owned, V: Owned>(
  before: Entries<K, V>,
  after: Entries<K, V>,
  now: Moment,
  later: Moment,
) {
  require after.follows(before, now) and now <= later
  claim every id, _ in before.by_id {
    if after.lives(id, later) { before.lives(id, now) }
  } by {
    stays_lapsed(before, after, id, now, later)
  }
}

pub proof fn gap_adds_no_keys<K: Copy + Owned, V: Owned>(
  entries: Entries<K, V>,
  from: Id,
  to: Id,
  time: Moment,
) {
  require from <= to and every id in from..to { not entries.by_id.has(id) }
  claim identical(entries.live_keys_below(to, time), entries.live_keys_below(from, time))
  decreases to

  if from < to { gap_adds_no_keys(entries, from, to - 1, time) }
}

// Whether every entry but `a` and `b` is just as it was in `before`.
pub spec fn Entries.differs_at_most_at(self, before: Entries<K, V>, a: Id, b: Id) -> Bool {
  every id: Id {
    id == a or id == b or identical(@by_id.get(id), before.by_id.get(id))
  }
}

// Whether each value is held as often as in `before`, apart from what `a` and `b` hold.
pub spec fn Entries.has_counts_of(self, before: Entries<K, V>, a: Id, b: Id) -> Bool {
  every value: V {
    @count_of(value) - before.count_of(value)
      == @count_at(a, value)
        - before.count_at(a, value)
        + if a == b { 0 } else { @count_at(b, value) - before.count_at(b, value) }
  }
}

pub proof fn counts_differ_at<K: Copy + Owned, V: Owned>(
  before: Entries<K, V>,
  after: Entries<K, V>,
  a: Id,
  b: Id,
) {
  require before.next_id <= after.next_id and after.differs_at_most_at(before, a, b)
  claim after.has_counts_of(before, a, b)

  prove every value: V {
    after.count_of(value) - before.count_of(value)
      == after.count_at(a, value)
        - before.count_at(a, value)
        + if a == b { 0 } else { after.count_at(b, value) - before.count_at(b, value) }
  } by {
    counts_below_differ_at(before, after, a, b, after.next_id, value)
  }
}

proof fn counts_below_differ_at<K: Copy + Owned, V: Owned>(
  before: Entries<K, V>,
  after: Entries<K, V>,
  a: Id,
  b: Id,
  bound: Id,
  value: V,
) {
  require after.differs_at_most_at(before, a, b)
  claim after.count_below(bound, value) - before.count_below(min(bound, before.next_id), value)
    == (if a < bound { after.count_at(a, value) - before.count_at(a, value) } else { 0 })
      + if b < bound and a != b { after.count_at(b, value) - before.count_at(b, value) } else { 0 }
  decreases bound

  if bound > 0 {
    counts_below_differ_at(before, after, a, b, bound - 1, value)
  }
}
