// Holds the entries, live or lapsed, and decides which of them are live.

import sorted { SortedMap }
import ./timer { Timer }

// Entries are numbered in the order that they're added, and a number is never used again.
pub type Id = Int where it >= 0

// An entry's parents are the entries that it depends on. They're older than it, so there are no
// cycles.
pub data Entry<K: Owned, V: Owned> { key: K, value: V, timer: Timer, parents: List<Id> }

pub type Entries<K: Copy + Owned, V: Owned> {
  by_id: Map<Id, Entry<K, V>>,
  // The entries whose timers have an end, in the order of those ends.
  by_end: SortedMap<(Moment, Id), ()>,
  pub readonly next_id: Id,
}

pub fn Entries.new() -> Entries<K, V> {
  Entries { by_id: Map(), by_end: SortedMap.new(), next_id: 0 }
}

// Adds an entry, whose id is `next_id`.
pub fn Entries.add(edit self, take entry: Entry<K, V>) {
  id = @next_id
  @next_id += 1
  if entry.timer.end() is some(end) { _ = @by_end.put((end, id), ()) }
  @by_id[id] = entry
}

pub fn Entries.touch(edit self, id: Id, now: Moment) {
  edit entry = @by_id.get(id) else panic("only an entry that's held is touched")
  if entry.timer.end() is some(end) { _ = @by_end.remove((end, id)) }
  entry.timer.touched = now
  if entry.timer.end() is some(end) { _ = @by_end.put((end, id), ()) }
}

pub fn Entries.remove(edit self, id: Id) -> Entry<K, V> {
  entry = @by_id.swap_remove(id) else panic("only an entry that's held is removed")
  if entry.timer.end() is some(end) { _ = @by_end.remove((end, id)) }
  entry
}

// Returns when the first timer ends, and whose it is.
pub fn Entries.first_end(self) -> (Moment, Id)? { @by_end.first()?.key }

pub fn Entries.value(self, id: Id) -> edit V? { (try @by_id.get(id)).value }

// An entry is live while its own timer and those of all its ancestors are running. That's worked
// out on each lookup, so a touch or a removal has nothing to pass on to an entry's descendants.
pub fn Entries.is_live(self, id: Id, now: Moment) -> Bool {
  @lineage(id).all(member => @is_running(member, now))
}

// Returns the keys of the live entries, oldest first. Parents come before their children in that
// order, so one pass settles every entry.
pub fn Entries.live_keys(self, now: Moment) -> List<K> {
  var live = Set<Id>(), keys = List<K>()
  for id in @by_id.keys().sorted() {
    entry = @by_id[id]
    if entry.timer.is_running(now) and entry.parents.all(parent => live.has(parent)) {
      live.add(id)
      keys.push(entry.key)
    }
  }

  keys
}

// Returns an entry's id and those of its ancestors. Each is visited once, however many paths lead
// to it, and without recursion, however long the paths are.
pub fn Entries.lineage(self, id: Id) -> Set<Id> {
  var found = Set<Id>(), visited = 0
  found.add(id)
  while visited < found.size {
    if @by_id.get(found.key_at(visited)) is some(entry) { found.extend(entry.parents) }
    visited += 1
  }

  found
}

fn Entries.is_running(self, id: Id, now: Moment) -> Bool {
  @by_id.get(id) is some(entry) and entry.timer.is_running(now)
}
