// A map whose entries lapse at fixed deadlines or after idleness, and are handed back in bounded
// sweeps.
//
// The map never reads a clock, so each call takes the current time.

pub module

import ./internal/entries { Entries, Entry, Id }
import ./internal/timer { Timer }

// Why an entry lapsed. If both came at the same moment, it's the deadline.
pub type Reason = deadline | idle

// An entry that a sweep hands back. `at` is when it lapsed, and not when it was swept.
pub data Lapsed<K: Owned, V: Owned> { key: K, value: V, reason: Reason, at: Moment }

// What a sweep hands back, earliest first, and when to sweep again (see `next_sweep`).
pub data Sweep<K: Owned, V: Owned> { lapsed: List<Lapsed<K, V>>, next: Moment? }

pub type ExpiringMap<K: Key + Copy + Owned, V: Owned> {
  entries: Entries<K, V>,
  // The newest entry under each key. A lapsed one stays in `entries` even if its key is reused.
  ids: Map<K, Id>,
  // The latest time of a change or sweep. It keeps a clock that steps back from reviving an entry.
  latest: Moment?,
}

pub fn ExpiringMap.new() -> ExpiringMap<K, V> {
  ExpiringMap { entries: Entries.new(), ids: Map(), latest: none }
}

// Stores a value, which lapses at its `deadline`, or once it has gone untouched for `idle`,
// whichever comes first. With neither, it stays until it's removed.
//
// If the key has a live entry, this removes that one and returns its value.
pub fn ExpiringMap.put(
  edit self,
  key: K,
  take value: V,
  now: Moment,
  deadline: Moment? = none,
  idle: Duration? = none,
) -> ignorable V? {
  replaced = @remove(key, now)
  timer = Timer { deadline, idle, touched: @time(now) }
  @ids[key] = @entries.add(Entry { key, value, timer })
  replaced
}

// Returns the value of a live entry, which you can read or change in place. That isn't a touch.
pub fn ExpiringMap.get(self, key: K, now: Moment) -> edit V? {
  try @entries.value(try @live_id(key, now))
}

// Returns true if the key has a live entry.
pub fn ExpiringMap.has(self, key: K, now: Moment) -> Bool { @live_id(key, now) is not none }

// Starts a live entry's idle allowance again, and returns true. Returns false if there's no such
// entry, since one that has lapsed can't be revived.
pub fn ExpiringMap.touch(edit self, key: K, now: Moment) -> Bool {
  @latest = @time(now)
  id = @live_id(key, now) else return false
  @entries.touch(id, @time(now))
  true
}

// Removes a live entry and returns its value. An entry that has lapsed is left for a sweep.
pub fn ExpiringMap.remove(edit self, key: K, now: Moment) -> ignorable V? {
  @latest = @time(now)
  entry = @entries.remove(try @live_id(key, now))
  @ids.swap_remove(key)
  take entry.value
}

// Removes the entries that have lapsed and hands them back, earliest first, up to `limit` of them.
pub fn ExpiringMap.sweep(edit self, now: Moment, limit: Size) -> Sweep<K, V> {
  time = @time(now)
  @latest = time
  var lapsed = List<Lapsed<K, V>>()
  while lapsed.size < limit and @entries.first_end() is some((at, id)) and at <= time {
    Entry { key, value, timer } = @entries.remove(id)
    if @ids.get(key) == id { @ids.swap_remove(key) }
    reason: Reason = if timer.deadline == at { :deadline } else { :idle }
    lapsed.push(Lapsed { key, value, reason, at })
  }

  Sweep { lapsed, next: @next_sweep(now) }
}

// Returns when a sweep will next have something to hand back. That's `now` if it already has, and
// none if nothing is set to lapse. A later `put` can bring it forward.
pub fn ExpiringMap.next_sweep(self, now: Moment) -> Moment? {
  (at, _) = try @entries.first_end()
  if at <= @time(now) { now } else { at }
}

// Returns the time that a call at `now` takes effect at, which never goes backward.
fn ExpiringMap.time(self, now: Moment) -> Moment { max(now, @latest else now) }

fn ExpiringMap.live_id(self, key: K, now: Moment) -> Id? {
  id = try @ids.get(key)
  if @entries.is_live(id, @time(now)) { id } else { none }
}
