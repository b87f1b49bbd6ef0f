// Keeps track of which entries depend on which. Once an entry has left the map, those that depended
// on it are orphans. They wait here as one group, so that an entry with a million dependents leaves
// as quickly as any other, and sweeps then take them one at a time.

import sorted { SortedMap }
import ./entries { Departure, Entries, Id }
import ./time_table { TimeTable }

// An entry that lapsed at `at`, because its parent ended then.
pub data Orphan<K: Owned> { id: Id, at: Moment, parent: Id, parent_key: K }

type Group { children: Set<Id>, orphaned_at: Moment? }

pub type Dependents<K: Copy + Owned> {
  // The children of each parent that has any.
  groups: Map<Id, Group>,
  // The key of each parent that has left and still has children, in the order that they ended.
  departed: SortedMap<(Moment, Id), K>,
  // When the timer ends of each parent that hasn't left. No other timer can end a second entry.
  parent_timers: TimeTable,
}
  claim every parent, _ in @parent_timers.by_id { @groups.has(parent) }
  claim every _, group in @groups { not group.children.is_empty() }
  claim @departed.is_valid()
  claim every parent, group in @groups {
    if group.orphaned_at is some(at) { @departed.has((at, parent)) }
  }
  claim every item in @departed.entries() {
    @groups.get(item.key.1) is some(group) and group.orphaned_at == item.key.0
  }

pub spec fn Dependents.links(self, parent: Id, child: Id) -> Bool {
  @groups.get(parent) is some(group) and group.children.has(child)
}

// When a parent's timer ends, if it's still in the map and its timer has an end.
pub spec fn Dependents.timer_end(self, parent: Id) -> Moment? { @parent_timers.by_id.get(parent) }

// Whether the parents' timers are up to date, and no other entry's is among them.
pub spec fn Dependents.has_the_timers_of<K: Copy + Owned, V: Owned>(
  self,
  entries: Entries<K, V>,
) -> Bool {
  every p: Id {
    @timer_end(p) == if @has_children(p) { entries.end_of(p) } else { none }
  }
}

// When a parent ended, if it has left the map and still has children.
pub spec fn Dependents.departed_at(self, parent: Id) -> Moment? {
  if @groups.get(parent) is some(group) { group.orphaned_at } else { none }
}

// The key that such a parent had.
pub spec fn Dependents.departed_key(self, parent: Id) -> K? {
  if @departed_at(parent) is some(at) { @departed.get((at, parent)) } else { none }
}

// Whether `departure` is what's kept about a parent's departure, or none if nothing is.
pub spec fn Dependents.records(self, parent: Id, departure: Departure<K>?) -> Bool {
  @departed_at(parent) == departure?.at and identical(@departed_key(parent), departure?.key)
}

// Whether each parent that had departed in `before`, and is still here, has the same key.
pub spec fn Dependents.keeps_keys(self, before: Dependents<K>) -> Bool {
  every p: Id {
    if @departed_at(p) is not none and before.departed_at(p) is not none {
      identical(@departed_key(p), before.departed_key(p))
    }
  }
}

pub fn Dependents.new() -> Dependents<K> {
  claim every parent: Id, child: Id {
    not result.links(parent, child) and result.departed_at(parent) is none
  }

  Dependents { groups: Map(), departed: SortedMap.new(), parent_timers: TimeTable.new() }
}

// Returns the links that `entries` name, given how each parent that has left ended.
pub fn Dependents.of<K: Copy + Owned, V: Owned>(
  entries: Entries<K, V>,
  departed: Map<Id, Departure<K>>,
) -> Dependents<K> {
  proved require every parent, _ in departed {
    not entries.by_id.has(parent) and any _, entry in entries.by_id { entry.parents.has(parent) }
  }

  claim every p: Id, c: Id {
    result.links(p, c) == (entries.by_id.get(c) is some(entry) and entry.parents.has(p))
  }

  claim every p: Id { result.records(p, departed.get(p)) }
  claim result.has_the_timers_of(entries)

  var dependents = Dependents<K>.new()
  for id, entry in entries.by_id {
    invariant every p: Id, c: Id {
      dependents.links(p, c)
        == (not _rest.has(c) and entries.by_id.get(c) is some(child) and child.parents.has(p))
    }

    invariant dependents.has_the_timers_of(entries)

    dependents.link(entry.parents, id, entries)
  }

  for parent, departure in departed {
    invariant every p: Id, c: Id {
      dependents.links(p, c) == (entries.by_id.get(c) is some(child) and child.parents.has(p))
    }

    invariant every p: Id {
      dependents.records(p, if _rest.has(p) { none } else { departed.get(p) })
    }

    invariant dependents.has_the_timers_of(entries)

    prove dependents.has_children(parent)
    dependents.orphan_children(parent, departure.key, departure.at)
  }

  dependents
}

// Returns how each parent ended that has left the map and still has children.
pub fn Dependents.departed_parents(self) -> Map<Id, Departure<K>> {
  claim every parent: Id { @records(parent, result.get(parent)) }

  var departures = Map<Id, Departure<K>>()
  spec var done = 0
  for item in @departed.iter() {
    invariant 0 <= done <= @departed.entries().size
      and identical(_rest.entries(), @departed.entries()[done..])
    invariant every parent, departure in departures { @records(parent, departure) }
    invariant every earlier in @departed.entries()[..done] { departures.has(earlier.key.1) }

    spec done += 1
    (at, parent) = item.key
    departures[parent] = Departure { key: item.value, at }
  }

  departures
}

// Records that `child` depends on each of `parents`, whose timers are in `entries`.
pub fn Dependents.link<K: Copy + Owned, V: Owned>(
  edit self,
  parents: [Id],
  child: Id,
  entries: Entries<K, V>,
) {
  proved require @has_the_timers_of(entries)
  claim @has_the_timers_of(entries)
  claim every p: Id, c: Id {
    @links(p, c) == ((old self).links(p, c) or (c == child and parents.has(p)))
  }

  claim every p: Id { @departed_at(p) == (old self).departed_at(p) }
  claim @keeps_keys(old self)
  claim every p: Id {
    parents.has(p) or @has_children(p) == (old self).has_children(p)
  }

  for parent in parents { @link_one(parent, child, entries) }
}

fn Dependents.link_one<K: Copy + Owned, V: Owned>(
  edit self,
  parent: Id,
  child: Id,
  entries: Entries<K, V>,
) {
  proved require @has_the_timers_of(entries)
  claim @has_the_timers_of(entries)
  claim every p: Id, c: Id {
    @links(p, c) == ((old self).links(p, c) or (c == child and p == parent))
  }

  claim every p: Id { @departed_at(p) == (old self).departed_at(p) }
  claim @keeps_keys(old self)
  claim every p: Id {
    p == parent or @has_children(p) == (old self).has_children(p)
  }

  edit group = @groups.get_or_insert(parent, Group { children: Set(), orphaned_at: none })
  is_first_child = group.children.is_empty()
  group.children.add(child)
  if is_first_child and entries.end_of(parent) is some(end) { @parent_timers.put(parent, end) }
}

// Undoes `link`, and forgets a parent that has no children left.
pub fn Dependents.unlink(edit self, parents: [Id], child: Id) {
  claim every p: Id, c: Id {
    @links(p, c) == ((old self).links(p, c) and not (c == child and parents.has(p)))
  }

  claim every p: Id {
    @departed_at(p) == if @has_children(p) { (old self).departed_at(p) } else { none }
  }

  claim every p: Id {
    @timer_end(p) == if @has_children(p) { (old self).timer_end(p) } else { none }
  }

  claim @keeps_keys(old self)
  claim every p: Id {
    parents.has(p) or @has_children(p) == (old self).has_children(p)
  }

  for done, parent in parents {
    // Just the links to the parents that are done have gone.
    invariant every p: Id, c: Id {
      @links(p, c) == ((old self).links(p, c) and not (c == child and parents[..done].has(p)))
    }

    invariant @keeps_keys(old self)

    @unlink_one(parent, child)
  }
}

fn Dependents.unlink_one(edit self, parent: Id, child: Id) {
  claim every p: Id, c: Id {
    @links(p, c) == ((old self).links(p, c) and not (c == child and p == parent))
  }

  claim every p: Id {
    @departed_at(p) == if @has_children(p) { (old self).departed_at(p) } else { none }
  }

  claim every p: Id {
    @timer_end(p) == if @has_children(p) { (old self).timer_end(p) } else { none }
  }

  claim @keeps_keys(old self)
  claim every p: Id {
    p == parent or @has_children(p) == (old self).has_children(p)
  }

  edit group = @groups.get(parent) else return
  group.children.swap_remove(child)
  if not group.children.is_empty() { return }
  if group.orphaned_at is some(at) { _ = @departed.remove((at, parent)) }
  @groups.swap_remove(parent)
  @parent_timers.remove(parent)
}

// Records the new end of an entry's timer, if that entry is a parent.
pub fn Dependents.follow_touch<K: Copy + Owned, V: Owned>(
  edit self,
  id: Id,
  entries: Entries<K, V>,
) {
  claim identical(self, Dependents { ..old self, parent_timers: @parent_timers })
  claim every p: Id {
    @timer_end(p)
      == if p == id and @has_children(p) { entries.end_of(p) } else { (old self).timer_end(p) }
  }

  if not @has_children(id) { return }
  match entries.end_of(id) {
    some(end) => @parent_timers.put(id, end)
    none => @parent_timers.remove(id)
  }
}

pub fn Dependents.has_children(self, parent: Id) -> Bool { @groups.has(parent) }

pub proof fn has_a_child<K: Copy + Owned>(dependents: Dependents<K>, parent: Id) {
  require dependents.has_children(parent)
  claim any child: Id { dependents.links(parent, child) }
}

// Records that a parent ended at `at` and has left the map.
pub fn Dependents.orphan_children(edit self, parent: Id, key: K, at: Moment) {
  proved require @departed_at(parent) is none
  claim every p: Id, c: Id { @links(p, c) == (old self).links(p, c) }
  claim every p: Id { @has_children(p) == (old self).has_children(p) }
  claim every p: Id {
    @departed_at(p)
      == if p == parent and @has_children(p) { some(at) } else { (old self).departed_at(p) }
  }

  claim @keeps_keys(old self)
  claim if @has_children(parent) { identical(@departed_key(parent), some(key)) }
  claim every p: Id {
    @timer_end(p) == if p == parent { none } else { (old self).timer_end(p) }
  }

  edit group = @groups.get(parent) else return
  group.orphaned_at = at
  _ = @departed.put((at, parent), key)
  @parent_timers.remove(parent)
}

// Returns true if some parent has left the map, or its timer has ended by `time`.
pub fn Dependents.has_ended_parent(self, time: Moment) -> Bool {
  @first_orphaned_at() is not none or (@parent_timers.first() is some(end) and end <= time)
}

// Returns when the earliest orphans lapsed.
pub fn Dependents.first_orphaned_at(self) -> Moment? {
  claim every parent: Id {
    if @departed_at(parent) is some(at) { result is some(first) and first <= at }
  }

  (try @departed.first()).key.0
}

// Returns one of the earliest orphans. It stays here until it's unlinked.
pub fn Dependents.first_orphan(self) -> Orphan<K>? {
  claim if result is some(orphan) {
    @links(orphan.parent, orphan.id)
      and @departed_at(orphan.parent) == orphan.at
      and identical(@departed_key(orphan.parent), some(orphan.parent_key))
      and @first_orphaned_at() == orphan.at
  } else {
    @first_orphaned_at() is none
  }

  first = try @departed.first()
  (at, parent) = first.key

  // The panics can't happen. They stand in for guards that a user's release fails to prove.
  prove @groups.get(parent) is some(group) and not group.children.is_empty()
  children = (@groups.get(parent) else panic("a departed parent has a group")).children
  if children.is_empty() { panic("no group is empty") }
  Orphan { id: children.key_at(children.size - 1), at, parent, parent_key: first.value }
}
