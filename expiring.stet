// A map whose entries lapse at fixed deadlines, after idleness or along with the entries they
// depend on, and are handed back in bounded sweeps.
//
// The map never reads a clock, so each call takes the current time.

pub module

part proofs/expiring

import ./internal/dependents { Dependents }
import ./internal/entries { Entries, Entry, Id }
import ./internal/timer { Timer }

// Why an entry lapsed. `dependency` has the key of an entry that it depended on, which lapsed or
// was removed or replaced. Of reasons that came at the same moment, the first one listed here is
// given.
pub type Reason<K: Owned> = deadline | idle | dependency(K)

// Why `put_dependent` refused an entry, with the key in `depends_on` that's at fault.
pub type BadDependency<K: Owned> =
  // That key has no live entry.
  | absent(K)
  // That key's entry is the one being replaced, or depends on it, so this call would end it.
  | circular(K)

// An entry that a sweep hands back. `at` is when it lapsed, and not when it was swept.
pub data Lapsed<K: Owned, V: Owned> { key: K, value: V, reason: Reason<K>, at: Moment }

// What a sweep hands back, earliest first, and when to sweep again (see `next_sweep`).
pub data Sweep<K: Owned, V: Owned> { lapsed: List<Lapsed<K, V>>, next: Moment? }

pub type ExpiringMap<K: Key + Copy + Owned, V: Owned> {
  entries: Entries<K, V>,
  dependents: Dependents<K>,
  // The newest entry under each key. A lapsed one stays in `entries` even if its key is reused.
  ids: Map<K, Id>,
  // The latest time of a change or sweep. It keeps a clock that steps back from reviving an entry.
  latest: Moment?,
}
  claim every key, id in @ids { @entries.by_id.get(id) is some(entry) and entry.key == key }
  // The links are exactly those that the entries name.
  claim every parent: Id, child: Id {
    @dependents.links(parent, child)
      == (@entries.by_id.get(child) is some(entry) and entry.parents.has(parent))
  }
  // A parent is either held or has departed, and it didn't depart in the future.
  claim every parent: Id, child: Id {
    if @dependents.links(parent, child) {
      @entries.by_id.has(parent) or @dependents.departure(parent) is not none
    }
  }
  claim every parent: Id {
    if @dependents.departure(parent) is some(at) {
      parent < @entries.next_id
        and not @entries.by_id.has(parent)
        and @latest is some(latest)
        and at <= latest
    }
  }

// The entry that a lookup should find: the newest under its key, if that's live.
spec fn ExpiringMap.found(self, key: K, now: Moment) -> Id? {
  if @ids.get(key) is some(id) and @entries.lives(id, @time(now)) { some(id) } else { none }
}

pub fn ExpiringMap.new() -> ExpiringMap<K, V> {
  ExpiringMap { entries: Entries.new(), dependents: Dependents.new(), ids: Map(), latest: none }
}

// Stores a value, which lapses at its `deadline`, or once it has gone untouched for `idle`,
// whichever comes first. With neither, it stays until it's removed.
//
// If the key has a live entry, this removes that one and returns its value. What depended on the
// old entry lapses, so to change just the value, use `get`.
pub fn ExpiringMap.put(
  edit self,
  key: K,
  take value: V,
  now: Moment,
  deadline: Moment? = none,
  idle: Duration? = none,
) -> ignorable V? {
  timer = Timer { deadline, idle, touched: @time(now) }
  @store(Entry { key, value, timer, parents: [] }, now)
}

// Like `put`, for a value that also lapses as soon as any of the entries in `depends_on` ends. If
// this fails, the map is left as it was, and the value is dropped.
pub fn ExpiringMap.put_dependent(
  edit self,
  key: K,
  take value: V,
  now: Moment,
  depends_on: [K],
  deadline: Moment? = none,
  idle: Duration? = none,
) -> ignorable V? fails BadDependency<K> {
  parents = @parents_for(key, depends_on, now)
  timer = Timer { deadline, idle, touched: @time(now) }
  @store(Entry { key, value, timer, parents }, now)
}

// Returns the value of a live entry, which you can read or change in place. That isn't a touch.
pub fn ExpiringMap.get(self, key: K, now: Moment) -> edit V? {
  try @entries.value(try @live_id(key, now))
}

// Returns true if the key has a live entry.
pub fn ExpiringMap.has(self, key: K, now: Moment) -> Bool {
  claim result == (@found(key, now) is not none)

  @live_id(key, now) is not none
}

// Returns the keys of the live entries, in the order that they were put.
pub fn ExpiringMap.keys(self, now: Moment) -> List<K> { @entries.live_keys(@time(now)) }

// Starts a live entry's idle allowance again, and returns true. Returns false if there's no such
// entry, since one that has lapsed can't be revived. The entries that it depends on aren't touched.
pub fn ExpiringMap.touch(edit self, key: K, now: Moment) -> Bool {
  @latest = @time(now)
  id = @live_id(key, now) else return false
  @entries.touch(id, @time(now))
  true
}

// Removes a live entry and returns its value, and whatever depends on it lapses. An entry that has
// lapsed is left for a sweep.
pub fn ExpiringMap.remove(edit self, key: K, now: Moment) -> ignorable V? {
  claim identical(result, (old self).get(key, now))
  claim @latest == (old self).time(now) and @entries.next_id == old @entries.next_id
  claim match (old self).found(key, now) {
    some(id) => not @entries.by_id.has(id)
      and @entries.differs_only_at(old @entries, id)
      and not @ids.has(key)
    none => identical(@entries, old @entries) and identical(@ids, old @ids)
  }

  claim every other: K { other == key or @ids.get(other) == (old @ids).get(other) }

  @latest = @time(now)
  entry = @take_out(try @live_id(key, now), @time(now))
  take entry.value
}

// Removes the entries that have lapsed and hands them back, earliest first, up to `limit` of them.
pub fn ExpiringMap.sweep(edit self, now: Moment, limit: Size) -> Sweep<K, V> {
  @latest = @time(now)
  var lapsed = List<Lapsed<K, V>>()
  while lapsed.size < limit and @is_due(now) { lapsed.push(@take_first()) }
  Sweep { lapsed, next: @next_sweep(now) }
}

// Returns when a sweep will next have something to hand back. That's `now` if it already has, and
// none if nothing is set to lapse. A later `put` or `remove` can bring it forward.
pub fn ExpiringMap.next_sweep(self, now: Moment) -> Moment? {
  if @is_due(now) { now } else { @first_lapse() }
}

// Returns the time that a call at `now` takes effect at, which never goes backward.
fn ExpiringMap.time(self, now: Moment) -> Moment { max(now, @latest else now) }

fn ExpiringMap.live_id(self, key: K, now: Moment) -> Id? {
  claim result == @found(key, now)

  id = try @ids.get(key)

  // While no sweep is due, every entry is live, and its ancestors needn't be visited.
  proof lives_until_due(self, id, now)
  if not @is_due(now) or @entries.is_live(id, @time(now)) { id } else { none }
}

// Adds an entry in place of any live one under its key, and returns the value that it replaced.
fn ExpiringMap.store(edit self, take entry: Entry<K, V>, now: Moment) -> V? {
  proved require every parent in entry.parents {
    @entries.by_id.has(parent) and @ids.get(entry.key) != parent
  }

  replaced = @remove(entry.key, now)
  id = @entries.next_id
  @ids[entry.key] = id
  @dependents.link(entry.parents, id)

  @entries.add(entry)
  replaced
}

// Returns the entries that a new one under `key` would depend on.
fn ExpiringMap.parents_for(self, key: K, depends_on: [K], now: Moment) -> List<Id>
    fails BadDependency<K> {
  claim if succeeds {
    every parent in result { @entries.by_id.has(parent) and @ids.get(key) != parent }
  }

  var parents = List<Id>()
  for parent_key in depends_on {
    parent = @live_id(parent_key, now) else fail :absent(parent_key)
    if @ids.get(key) is some(replaced) and @ends_with(parent, replaced) {
      fail :circular(parent_key)
    }

    parents.push(parent)
  }

  parents
}

// Returns true if removing `other` would end the entry `id`.
fn ExpiringMap.ends_with(self, id: Id, other: Id) -> Bool {
  id == other or (@dependents.has_children(other) and @entries.lineage(id).has(other))
}

// Returns the earliest time at which an entry that's held lapses.
fn ExpiringMap.first_lapse(self) -> Moment? {
  orphaned_at = @dependents.first_orphaned_at()
  (end, _) = @entries.first_end() else return orphaned_at
  min(end, orphaned_at else end)
}

fn ExpiringMap.is_due(self, now: Moment) -> Bool { @first_lapse() is some(at) and at <= @time(now) }

// Takes out an entry that lapses first. Going in order of time means that each entry is reached by
// its earliest reason, however late the sweep is. On a tie, timers go before orphans.
fn ExpiringMap.take_first(edit self) -> Lapsed<K, V> {
  proved require @latest is some(latest) and @is_due(latest)
  claim @latest == old @latest

  if @entries.first_end() is some((at, id)) and at == @first_lapse() {
    Entry { key, value, timer, .. } = @take_out(id, at)
    return Lapsed { key, value, reason: if timer.deadline == at { :deadline } else { :idle }, at }
  }

  orphan = @dependents.first_orphan() else panic("something is due")
  Entry { key, value, .. } = @take_out(orphan.id, orphan.at)
  Lapsed { key, value, reason: :dependency(orphan.parent_key), at: orphan.at }
}

// Takes an entry that ended at `at` out of the map and all of its indexes.
fn ExpiringMap.take_out(edit self, id: Id, at: Moment) -> Entry<K, V> {
  proved require @entries.by_id.has(id) and @latest is some(latest) and at <= latest
  claim identical(some(result), (old @entries).by_id.get(id)) and not @entries.by_id.has(id)
  claim @entries.differs_only_at(old @entries, id) and @entries.next_id == old @entries.next_id
  claim every key: K {
    @ids.get(key) == if (old @ids).get(key) == id { none } else { (old @ids).get(key) }
  }

  claim @latest == old @latest

  entry = @entries.remove(id)
  if @ids.get(entry.key) == id { @ids.swap_remove(entry.key) }
  @dependents.unlink(entry.parents, id)
  @dependents.orphan_children(id, entry.key, at)
  entry
}
