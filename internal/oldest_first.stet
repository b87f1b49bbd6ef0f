// Visits each entry once, oldest first, and says whether it's live. Parents come before their
// children in that order, so this one pass settles every entry, with no walk over its ancestors.

import ./entries { Entry, Id, lives_in }

pub data Visit<K: Owned> { id: Id, key: read K, is_live: Bool }

pub type OldestFirst<K: Owned, V: Owned> {
  pub readonly held: read Map<Id, Entry<K, V>>,
  pub readonly time: Moment,
  ids: List<Id>,
  // How many of `ids` have been visited, and which of those are live.
  done: Size,
  live: Set<Id>,
}
  claim @done <= @ids.size and @ids.strictly_sorted((a, b) => a < b)
  claim every id: Id { @ids.has(id) == @held.has(id) }
  claim every id: Id {
    @live.has(id) == (id < bound_after(@ids, @done) and lives_in(@held, id, @time))
  }

// The entries that have been visited are just those whose ids are below this.
pub spec fn OldestFirst.bound(self) -> Int { bound_after(@ids, @done) }

spec fn bound_after(ids: [Id], done: Int) -> Int {
  if ids.get(done - 1) is some(last) { last + 1 } else { 0 }
}

pub spec fn OldestFirst.count_left(self) -> Int { @ids.size - @done }

pub fn OldestFirst.new(held: Map<Id, Entry<K, V>>, time: Moment) -> OldestFirst<K, V> {
  claim identical(result.held, held) and result.time == time and result.bound() == 0

  OldestFirst { held, time, ids: held.keys().sorted(), done: 0, live: Set() }
}

pub inline fn OldestFirst.next(edit self) -> Visit<K>? {
  claim identical(@held, old @held) and @time == old @time
  claim if result is some(visit) {
    old @bound() <= visit.id
      and @bound() == visit.id + 1
      and 0 <= @count_left() < old @count_left()
      and @held.get(visit.id) is some(entry)
      and identical(visit.key, entry.key)
      and visit.is_live == lives_in(@held, visit.id, @time)
  } else {
    @bound() == old @bound()
  }

  // No entry is skipped.
  claim every id, _ in @held {
    id < old @bound() or (result is some(visit) and id >= visit.id)
  }

  id = try @ids.get(@done)

  // The panic can't happen. It stands in for a guard that a user's release fails to prove.
  prove @held.has(id)
  entry = @held.get(id) else panic("only ids that are held are listed")
  is_live = entry.timer.is_running(@time) and entry.parents.all(parent => @live.has(parent))
  if is_live { @live.add(id) }
  @done += 1
  Visit { id, key: entry.key, is_live }
}
