// Holds the entries, live or lapsed, and decides which of them are live.

import sorted { SortedMap }
import ./timer { Timer }

// Entries are numbered in the order that they're added, and a number is never used again.
pub type Id = Int where it >= 0

pub data Entry<K: Owned, V: Owned> { key: K, value: V, timer: Timer }

pub type Entries<K: Owned, V: Owned> {
  by_id: Map<Id, Entry<K, V>>,
  // The entries whose timers have an end, in the order of those ends.
  by_end: SortedMap<(Moment, Id), ()>,
  next_id: Id,
}

pub fn Entries.new() -> Entries<K, V> {
  Entries { by_id: Map(), by_end: SortedMap.new(), next_id: 0 }
}

pub fn Entries.add(edit self, take entry: Entry<K, V>) -> Id {
  id = @next_id
  @next_id += 1
  if entry.timer.end() is some(end) { _ = @by_end.put((end, id), ()) }
  @by_id[id] = entry
  id
}

pub fn Entries.touch(edit self, id: Id, now: Moment) {
  edit entry = @by_id.get(id) else panic("only an entry that's held is touched")
  if entry.timer.end() is some(end) { _ = @by_end.remove((end, id)) }
  entry.timer.touched = now
  if entry.timer.end() is some(end) { _ = @by_end.put((end, id), ()) }
}

pub fn Entries.remove(edit self, id: Id) -> Entry<K, V> {
  entry = @by_id.swap_remove(id) else panic("only an entry that's held is removed")
  if entry.timer.end() is some(end) { _ = @by_end.remove((end, id)) }
  entry
}

// Returns when the first timer ends, and whose it is.
pub fn Entries.first_end(self) -> (Moment, Id)? { @by_end.first()?.key }

pub fn Entries.value(self, id: Id) -> edit V? { (try @by_id.get(id)).value }

pub fn Entries.is_live(self, id: Id, now: Moment) -> Bool {
  @by_id.get(id) is some(entry) and entry.timer.is_running(now)
}
