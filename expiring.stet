// A map whose entries lapse at fixed deadlines.
//
// The map never reads a clock, so each call takes the current time.

pub module

import ./internal/entries { Entries, Entry, Id }
import ./internal/timer { Timer }

pub type ExpiringMap<K: Key + Copy + Owned, V: Owned> {
  entries: Entries<K, V>,
  // The newest entry under each key. A lapsed one stays in `entries` even if its key is reused.
  ids: Map<K, Id>,
  // The latest time of any change. It keeps a clock that steps back from reviving an entry.
  latest: Moment?,
}

pub fn ExpiringMap.new() -> ExpiringMap<K, V> {
  ExpiringMap { entries: Entries.new(), ids: Map(), latest: none }
}

// Stores a value, which lapses at its deadline if it has one. If the key has a live entry, this
// removes that one and returns its value.
pub fn ExpiringMap.put(
  edit self,
  key: read K,
  take value: V,
  now: Moment,
  deadline: Moment? = none,
) -> ignorable V? {
  replaced = @remove(key, now)
  @ids[key] = @entries.add(Entry { key, value, timer: Timer { deadline } })
  replaced
}

// Returns the value of a live entry, which you can read or change in place.
pub fn ExpiringMap.get(self, key: read K, now: Moment) -> edit V? {
  try @entries.value(try @live_id(key, now))
}

// Returns true if the key has a live entry.
pub fn ExpiringMap.has(self, key: read K, now: Moment) -> Bool { @live_id(key, now) is not none }

// Removes a live entry and returns its value. An entry that has lapsed is left alone.
pub fn ExpiringMap.remove(edit self, key: read K, now: Moment) -> ignorable V? {
  @latest = @time(now)
  entry = @entries.remove(try @live_id(key, now))
  @ids.swap_remove(key)
  take entry.value
}

// Returns the time that a call at `now` takes effect at, which never goes backward.
fn ExpiringMap.time(self, now: Moment) -> Moment { max(now, @latest else now) }

fn ExpiringMap.live_id(self, key: read K, now: Moment) -> Id? {
  id = try @ids.get(key)
  if @entries.is_live(id, @time(now)) { id } else { none }
}
