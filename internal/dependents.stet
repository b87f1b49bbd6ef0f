// Keeps track of which entries depend on which. Once an entry has left the map, those that depended
// on it are orphans. They wait here as one group, so that an entry with a million dependents leaves
// as quickly as any other, and sweeps then take them one at a time.

import sorted { SortedMap }
import ./entries { Id }

// An entry that lapsed at `at`, because its parent, the entry under `parent_key`, ended then.
pub data Orphan<K: Owned> { id: Id, at: Moment, parent_key: K }

type Group { children: Set<Id>, orphaned_at: Moment? }

pub type Dependents<K: Copy + Owned> {
  // The children of each parent that has any.
  groups: Map<Id, Group>,
  // The key of each parent that has left and still has children, in the order that they ended.
  departed: SortedMap<(Moment, Id), K>,
}

pub fn Dependents.new() -> Dependents<K> { Dependents { groups: Map(), departed: SortedMap.new() } }

pub fn Dependents.link(edit self, parent: Id, child: Id) {
  @groups.get_or_insert(parent, Group { children: Set(), orphaned_at: none }).children.add(child)
}

pub fn Dependents.unlink(edit self, parent: Id, child: Id) {
  edit group = @groups.get(parent) else return
  group.children.swap_remove(child)
  if not group.children.is_empty() { return }
  if group.orphaned_at is some(at) { _ = @departed.remove((at, parent)) }
  @groups.swap_remove(parent)
}

pub fn Dependents.has_children(self, parent: Id) -> Bool { @groups.has(parent) }

// Records that a parent ended at `at` and has left the map.
pub fn Dependents.orphan_children(edit self, parent: Id, key: K, at: Moment) {
  edit group = @groups.get(parent) else return
  group.orphaned_at = at
  _ = @departed.put((at, parent), key)
}

// Returns when the earliest orphans lapsed.
pub fn Dependents.first_orphaned_at(self) -> Moment? { (try @departed.first()).key.0 }

// Returns one of the earliest orphans. It stays here until it's unlinked.
pub fn Dependents.first_orphan(self) -> Orphan<K>? {
  first = try @departed.first()
  (at, parent) = first.key
  children = @groups[parent].children
  Orphan { id: children.key_at(children.size - 1), at, parent_key: first.value }
}
