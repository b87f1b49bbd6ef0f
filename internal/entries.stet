// Holds the entries, live or lapsed, and decides which of them are live.

part proofs/entries

import sorted { SortedMap }
import ./oldest_first { OldestFirst }
import ./timer { Timer }

// Entries are numbered in the order that they're added, and a number is never used again.
pub type Id = Size

// An entry's parents are the entries that it depends on. They're older than it, so there are no
// cycles.
pub data Entry<K: Owned, V: Owned> { key: K, value: V, timer: Timer, parents: List<Id> }

// The key of an entry that has left the map, and when it lapsed or was removed or replaced.
pub data Departure<K: Owned> { key: K, at: Moment }

pub type Entries<K: Copy + Owned, V: Owned> {
  pub readonly by_id: Map<Id, Entry<K, V>>,
  // The entries whose timers have an end, in the order of those ends.
  timer_queue: SortedMap<(Moment, Id), ()>,
  pub readonly next_id: Id,
}
  claim every id, entry in @by_id {
    id < @next_id and every parent in entry.parents { parent < id }
  }
  claim @timer_queue.is_valid()
  claim every id, entry in @by_id {
    if entry.timer.end() is some(end) { @timer_queue.has((end, id)) }
  }
  claim every item in @timer_queue.entries() {
    @by_id.get(item.key.1) is some(entry) and entry.timer.end() == item.key.0
  }

// What it means to be live, in a map or a snapshot: the entry is held, it has reached neither of
// its own limits, and all that it depends on is live.
pub spec fn lives_in<K: Owned, V: Owned>(held: Map<Id, Entry<K, V>>, id: Id, time: Moment) -> Bool {
  decreases id

  held.get(id) is some(entry)
    and entry.timer.allows(time)
    and every parent in entry.parents { parent < id and lives_in(held, parent, time) }
}

pub spec fn Entries.lives(self, id: Id, time: Moment) -> Bool { lives_in(@by_id, id, time) }

// Whether the entry `id` is `other`, or depends on it, directly or not.
pub spec fn Entries.rests_on(self, id: Id, other: Id) -> Bool {
  decreases id

  id == other
    or (@by_id.get(id) is some(entry)
      and any parent in entry.parents { parent < id and @rests_on(parent, other) })
}

// The keys of the live entries whose ids are below `bound`, oldest first.
pub spec fn Entries.live_keys_below(self, bound: Id, time: Moment) -> [K] {
  decreases bound

  if bound == 0 { return [] }
  older = @live_keys_below(bound - 1, time)
  if @lives(bound - 1, time) { older + [@by_id[bound - 1].key] } else { older }
}

// How many entries hold `value`, whether they're live or not.
pub spec fn Entries.count_of(self, value: V) -> Int { @count_below(@next_id, value) }

pub spec fn Entries.count_below(self, bound: Id, value: V) -> Int {
  decreases bound

  if bound == 0 { 0 } else { @count_below(bound - 1, value) + @count_at(bound - 1, value) }
}

pub spec fn Entries.count_at(self, id: Id, value: V) -> Int {
  if @by_id.get(id) is some(entry) and identical(entry.value, value) { 1 } else { 0 }
}

// Whether every entry but `id` is just as it was in `before`.
pub spec fn Entries.differs_only_at(self, before: Entries<K, V>, id: Id) -> Bool {
  every other: Id {
    other == id or identical(@by_id.get(other), before.by_id.get(other))
  }
}

// Whether the only change from `before` is that the entry `id` was last touched at `now`.
pub spec fn Entries.has_touched(self, before: Entries<K, V>, id: Id, now: Moment) -> Bool {
  @differs_only_at(before, id)
    and @next_id == before.next_id
    and before.by_id.get(id) is some(earlier)
    and @by_id.get(id) is some(entry)
    and entry.key == earlier.key
    and identical(entry.value, earlier.value)
    and entry.parents == earlier.parents
    and entry.timer == Timer { ..earlier.timer, touched: now }
}

pub fn Entries.new() -> Entries<K, V> {
  claim result.by_id.is_empty() and result.next_id == 0

  Entries { by_id: Map(), timer_queue: SortedMap.new(), next_id: 0 }
}

// Returns the entries of `by_id`, under the same ids.
pub fn Entries.of(take by_id: Map<Id, Entry<K, V>>, next_id: Id) -> Entries<K, V> {
  proved require every id, entry in by_id {
    id < next_id and every parent in entry.parents { parent < id }
  }

  claim identical(result.by_id, old by_id) and result.next_id == next_id

  var timer_queue = SortedMap<(Moment, Id), ()>.new()
  for id, entry in by_id {
    invariant timer_queue.is_valid()
    invariant every done, earlier in by_id {
      if not _rest.has(done) and earlier.timer.end() is some(end) { timer_queue.has((end, done)) }
    }

    invariant every item in timer_queue.entries() {
      by_id.get(item.key.1) is some(earlier) and earlier.timer.end() == item.key.0
    }

    if entry.timer.end() is some(end) { _ = timer_queue.put((end, id), ()) }
  }

  Entries { by_id, timer_queue, next_id }
}

// Adds an entry, whose id is `next_id`.
pub fn Entries.add(edit self, take entry: Entry<K, V>) {
  proved require every parent in entry.parents { parent < @next_id }
  claim not (old @by_id).has(old @next_id) and @next_id == old @next_id + 1
  claim identical(@by_id.get(old @next_id), some(old entry))
  claim @differs_only_at(old self, old @next_id)

  id = @next_id
  @next_id += 1
  if entry.timer.end() is some(end) { _ = @timer_queue.put((end, id), ()) }
  @by_id[id] = entry
}

pub fn Entries.touch(edit self, id: Id, now: Moment) {
  proved require @by_id.has(id)
  claim @has_touched(old self, id, now)

  edit entry = @by_id.get(id) else panic("only an entry that's held is touched")
  if entry.timer.end() is some(end) { _ = @timer_queue.remove((end, id)) }
  entry.timer.touched = now
  if entry.timer.end() is some(end) { _ = @timer_queue.put((end, id), ()) }
}

pub fn Entries.remove(edit self, id: Id) -> Entry<K, V> {
  proved require @by_id.has(id)
  claim identical(some(result), (old @by_id).get(id)) and not @by_id.has(id)
  claim @differs_only_at(old self, id) and @next_id == old @next_id

  entry = @by_id.swap_remove(id) else panic("only an entry that's held is removed")
  if entry.timer.end() is some(end) { _ = @timer_queue.remove((end, id)) }
  entry
}

// Returns when the first timer ends, and whose it is.
pub fn Entries.first_end(self) -> (Moment, Id)? {
  claim if result is some((end, id)) { @by_id.get(id) is some(entry) and entry.timer.end() == end }
  claim every _, entry in @by_id {
    if entry.timer.end() is some(end) { result is some((first, _)) and first <= end }
  }

  @timer_queue.first()?.key
}

// Returns when an entry's own timer ends, if it's held and that has an end.
pub fn Entries.end_of(self, id: Id) -> Moment? { (try @by_id.get(id)).timer.end() }

// Returns true if an entry is held and has reached neither of its own limits.
pub fn Entries.is_running(self, id: Id, now: Moment) -> Bool {
  @by_id.get(id) is some(entry) and entry.timer.is_running(now)
}

pub fn Entries.value(self, id: Id) -> edit V? { (try @by_id.get(id)).value }

// Returns the keys of the live entries, oldest first.
pub fn Entries.live_keys(self, now: Moment) -> List<K> {
  claim identical(result, @live_keys_below(@next_id, now))

  var pass = OldestFirst.new(@by_id, now), keys = List<K>()
  spec var bound: Id = 0
  while pass.next() is some(visit) {
    invariant bound == pass.bound() and bound <= @next_id
    invariant identical(keys, @live_keys_below(bound, now))
    decreases pass.count_left()

    proof gap_adds_no_keys(self, bound, visit.id, now)
    spec bound = visit.id + 1
    if visit.is_live { keys.push(visit.key) }
  }

  proof gap_adds_no_keys(self, bound, @next_id, now)
  keys
}

// Returns true if an entry is live, and then has added it and its ancestors to `live`. Each is
// visited once, however many paths lead to it, and without recursion, however long the paths are.
// Those already in `live` aren't visited again, so one set can serve a whole list of entries. After
// a false, the set is of no more use.
pub fn Entries.add_if_live(self, id: Id, now: Moment, edit live: Set<Id>) -> Bool {
  proved require @is_live_lineage(live, now)
  claim terminates
  claim result == @lives(id, now)
  claim if result {
    @is_live_lineage(live, now) and every other: Id {
      live.has(other) == ((old live).has(other) or @rests_on(id, other))
    }
  }

  var visited = live.size
  live.add(id)
  while visited < live.size {
    invariant every i in 0..visited {
      @by_id.get(live.key_at(i)) is some(entry)
        and entry.timer.allows(now)
        and every parent in entry.parents { live.has(parent) }
    }

    invariant live.has(id) and every member in old live { live.has(member) }
    invariant every member in live {
      (old live).has(member) or every other: Id {
        if @rests_on(member, other) { @rests_on(id, other) }
      }
    }

    invariant every member in live { member <= max(id, @next_id) }
    decreases max(id, @next_id) + 1 - visited

    // No member's id is above that, so there can't be more of them.
    proof pigeonhole_in_range(live.keys(), member => member, 0, max(id, @next_id) + 1)
    member = live.key_at(visited)
    proof ancestors_live(self, id, member, now)
    entry = @by_id.get(member) else return false
    if not entry.timer.is_running(now) { return false }
    live.extend(entry.parents)
    visited += 1
  }

  prove @lives(id, now) by { closed_set_lives(self, live, id, now) }
  prove every member in live { @lives(member, now) } by {
    closed_set_lives(self, live, member, now)
  }

  prove every other: Id {
    if @rests_on(id, other) { live.has(other) }
  } by {
    closed_set_has_ancestors(self, live, id, other)
  }

  true
}
