// What the claims about snapshots are written in terms of, and lemmas about renumbering.

part of snapshots

// Whether a snapshot begins as one of this version does.
pub spec fn gives_version(snapshot: [u8]) -> Bool {
  (signature.bytes + bytes.written<Int>(version)).is_prefix_of(snapshot)
}

pub spec fn Contents.has(self, id: Id) -> Bool { @held.has(id) or @departed.has(id) }

// Whether these are the contents that are given, apart from their keys and values.
pub spec fn Contents.has_the_shape_of(
  self,
  latest: Moment?,
  departed: Map<Id, Departure<K>>,
  held: Map<Id, Entry<K, V>>,
) -> Bool {
  @latest == latest
    and (every id: Id {
      @departed.has(id) == departed.has(id) and @held.has(id) == held.has(id)
    })
    and (every id, departure in @departed { departure.at == departed[id].at })
    and every id, entry in @held {
      entry.timer == held[id].timer and entry.parents == held[id].parents
    }
}

// Whether no entry is both held and departed, and each parent is an older entry.
pub spec fn Contents.is_ordered(self) -> Bool {
  every id, entry in @held {
    not @departed.has(id) and every parent in entry.parents { parent < id and @has(parent) }
  }
}

// Whether nothing here contradicts anything else.
pub spec fn Contents.is_sound<K: Key + Owned, V: Owned>(self) -> Bool {
  time = @latest else return @held.is_empty() and @departed.is_empty()
  @is_ordered()
    and @needs_each_departed()
    and @has_nothing_after(time)
    and @live_ones_are_newest(time)
}

pub spec fn Contents.needs_each_departed(self) -> Bool {
  every id, _ in @departed {
    any _, entry in @held { entry.parents.has(id) }
  }
}

pub spec fn Contents.has_nothing_after(self, time: Moment) -> Bool {
  (every _, entry in @held { entry.timer.touched <= time })
    and every _, departure in @departed { departure.at <= time }
}

pub spec fn Contents.live_ones_are_newest<K: Key + Owned, V: Owned>(self, time: Moment) -> Bool {
  every id, entry in @held {
    every newer, other in @held {
      if id < newer and lives_in(@held, id, time) { other.key != entry.key }
    }
  }
}

// Whether `ids` has just the entries that are live at the map's time, each under its own key.
pub spec fn Contents.has_live_ids<K: Key + Owned, V: Owned>(self, ids: Map<K, Id>) -> Bool {
  time = @latest else return ids.is_empty()
  (every key, id in ids { lives_in(@held, id, time) and @held[id].key == key })
    and every id, entry in @held {
      if lives_in(@held, id, time) { ids.get(entry.key) == id }
    }
}

// Whether a map can be built from this.
pub spec fn Checked.is_valid(self) -> Bool {
  @contents.is_sound() and @contents.is_compact() and @contents.has_live_ids(@live_ids)
}

// Whether the ids have no gaps.
pub spec fn Contents.is_compact(self) -> Bool {
  every id: Id { @has(id) == (id < @departed.size + @held.size) }
}

pub spec fn is_ascending(ids: [Id]) -> Bool {
  every j in 0..ids.size {
    every i in 0..j { ids[i] < ids[j] }
  }
}

// Whether these are the contents of `before`, in the same order, where the id `n` was `old_ids[n]`.
pub spec fn Contents.is_renumbered(self, before: Contents<K, V>, old_ids: [Id]) -> Bool {
  @latest == before.latest
    and @departed.size + @held.size == old_ids.size
    and is_ascending(old_ids)
    and (every id: Id { old_ids.has(id) == before.has(id) })
    and every n, id in old_ids {
      is_renumbered_entry(@held.get(n), before.held.get(id), old_ids)
        and identical(@departed.get(n), before.departed.get(id))
    }
}

// Whether two entries differ only in how their parents are numbered, or neither exists.
pub spec fn is_renumbered_entry<K: Owned, V: Owned>(
  after: Entry<K, V>?,
  before: Entry<K, V>?,
  old_ids: [Id],
) -> Bool {
  earlier = before else return after is none
  after is some(entry)
    and identical(entry.key, earlier.key)
    and identical(entry.value, earlier.value)
    and entry.timer == earlier.timer
    and entry.parents.size == earlier.parents.size
    and every i, parent in entry.parents { old_ids.get(parent) == earlier.parents[i] }
}

proof fn renumbering_keeps_soundness<K: Key + Copy + Owned, V: Owned>(
  after: Contents<K, V>,
  before: Contents<K, V>,
  old_ids: [Id],
) {
  require after.is_renumbered(before, old_ids) and after.is_compact()
  require after.is_ordered() and before.is_ordered()
  claim after.is_sound() == before.is_sound()

  time = before.latest else return
  prove every n, id in old_ids {
    lives_in(after.held, n, time) == lives_in(before.held, id, time)
  } by {
    renumbering_keeps_life(after, before, old_ids, n, time)
  }

  renumbering_keeps_needs(after, before, old_ids)
  renumbering_keeps_times(after, before, old_ids, time)
  renumbering_keeps_keys(after, before, old_ids, time)
}

proof fn renumbering_keeps_needs<K: Copy + Owned, V: Owned>(
  after: Contents<K, V>,
  before: Contents<K, V>,
  old_ids: [Id],
) {
  require after.is_renumbered(before, old_ids) and after.is_compact()
  claim after.needs_each_departed() == before.needs_each_departed()

  prove every n, _ in after.departed { n < old_ids.size and before.departed.has(old_ids[n]) }
  prove every n, entry in after.held {
    n < old_ids.size and before.held.has(old_ids[n]) and every parent, id in old_ids {
      entry.parents.has(parent) == before.held[old_ids[n]].parents.has(id)
    }
  }

  prove every id, _ in before.held { old_ids.find(id) is some(n) and after.held.has(n) }
  prove every id, _ in before.departed { old_ids.find(id) is some(n) and after.departed.has(n) }
}

proof fn renumbering_keeps_times<K: Copy + Owned, V: Owned>(
  after: Contents<K, V>,
  before: Contents<K, V>,
  old_ids: [Id],
  time: Moment,
) {
  require after.is_renumbered(before, old_ids) and after.is_compact()
  claim after.has_nothing_after(time) == before.has_nothing_after(time)

  prove every n, departure in after.departed {
    n < old_ids.size and before.departed.get(old_ids[n])?.at == departure.at
  }

  prove every n, entry in after.held {
    n < old_ids.size and before.held.get(old_ids[n])?.timer == entry.timer
  }
}

proof fn renumbering_keeps_keys<K: Key + Copy + Owned, V: Owned>(
  after: Contents<K, V>,
  before: Contents<K, V>,
  old_ids: [Id],
  time: Moment,
) {
  require after.is_renumbered(before, old_ids) and after.is_compact()
  require every n, id in old_ids {
    lives_in(after.held, n, time) == lives_in(before.held, id, time)
  }

  claim after.live_ones_are_newest(time) == before.live_ones_are_newest(time)

  prove every n, entry in after.held {
    n < old_ids.size
      and before.held.get(old_ids[n]) is some(earlier)
      and identical(earlier.key, entry.key)
  }
}

proof fn renumbering_keeps_life<K: Copy + Owned, V: Owned>(
  after: Contents<K, V>,
  before: Contents<K, V>,
  old_ids: [Id],
  n: Id,
  time: Moment,
) {
  require after.is_renumbered(before, old_ids) and n < old_ids.size
  require after.is_ordered() and before.is_ordered()
  claim lives_in(after.held, n, time) == lives_in(before.held, old_ids[n], time)
  decreases n

  entry = after.held.get(n) else return
  prove every parent in entry.parents {
    lives_in(after.held, parent, time) == lives_in(before.held, old_ids[parent], time)
  } by {
    renumbering_keeps_life(after, before, old_ids, parent, time)
  }
}

spec fn Contents.holds_the_same_as(self, other: Contents<K, V>) -> Bool {
  every id: Id { identical(@held.get(id), other.held.get(id)) }
}

// A save checks its entries before it frames them, and a restore checks a copy of those.
proof fn copies_clash_alike<K: Key + Copy + Owned, V: Owned>(original: Contents<K, V>) {
  claim every copied: Contents<K, V>, time: Moment {
    if copied.holds_the_same_as(original) {
      copied.live_ones_are_newest(time) == original.live_ones_are_newest(time)
    }
  } by {
    if copied.holds_the_same_as(original) {
      prove every id: Id {
        lives_in(copied.held, id, time) == lives_in(original.held, id, time)
      } by {
        copies_live_alike(copied, original, id, time)
      }
    }
  }
}

proof fn copies_live_alike<K: Owned, V: Owned>(
  copied: Contents<K, V>,
  original: Contents<K, V>,
  id: Id,
  time: Moment,
) {
  require copied.holds_the_same_as(original)
  claim lives_in(copied.held, id, time) == lives_in(original.held, id, time)
  decreases id

  entry = copied.held.get(id) else return
  prove every parent in entry.parents {
    if parent < id {
      lives_in(copied.held, parent, time) == lives_in(original.held, parent, time)
    }
  } by {
    copies_live_alike(copied, original, parent, time)
  }
}
