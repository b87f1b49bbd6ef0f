// Writes what a map holds as bytes, and reads it back. The map builds its indexes afresh.
//
// A snapshot is `signature`, followed by the version and each field of `Contents`, in Stet's binary
// format. Every version has to begin with those first two.

part proofs/snapshots

import bytes { Anywhere, Bytes }
import ./entries { Ending, Entry, Id }

const signature = "expiring map"
const version = 1

// Why `restore` refused a snapshot.
pub type BadSnapshot =
  // The snapshot gives this version of the format, which this release can't read.
  | unknown_version(Int)
  // It's cut short, isn't a snapshot, holds other types of keys or values, or contradicts itself.
  | damaged

pub BadSnapshot is Shown {
  fn text(self) -> Text {
    match self {
      :unknown_version(found) => "the snapshot has version {found}, and only {version} can be read"
      :damaged => "the snapshot is damaged, or isn't of a map with these types of keys and values"
    }
  }
}

pub data Contents<K: Owned, V: Owned> {
  latest: Moment?,
  // The entries that have left the map, and that some of those in `held` still depend on.
  departed: Map<Id, Ending<K>>,
  held: Map<Id, Entry<K, V>>,
}

// This takes the fields of `Contents` one by one, so that it needn't copy any value.
pub fn write<K: Bytes<Anywhere> + Owned, V: Bytes<Anywhere> + Owned>(
  latest: Moment?,
  departed: Map<Id, Ending<K>>,
  held: Map<Id, Entry<K, V>>,
) -> List<u8> fails TooDeep {
  var snapshot = copy signature.bytes
  bytes.encode_to(version, edit snapshot)
  bytes.encode_to(latest, edit snapshot)
  bytes.encode_deep_to(departed, edit snapshot)
  bytes.encode_deep_to(held, edit snapshot)
  snapshot
}

pub fn read_contents<K: Bytes<Anywhere> + Owned, V: Bytes<Anywhere> + Owned>(
  snapshot: [u8],
) -> Contents<K, V> fails BadSnapshot {
  if not snapshot.starts_with(signature) { fail :damaged }
  var at: Int = signature.size
  found = bytes.try_decode_at<Int>(snapshot, edit at) else fail :damaged
  if found != version { fail :unknown_version(found) }
  latest = bytes.try_decode_at<Moment?>(snapshot, edit at) else fail :damaged
  departed = bytes.try_decode_at<Map<Id, Ending<K>>>(snapshot, edit at) else fail :damaged
  held = bytes.try_decode_at<Map<Id, Entry<K, V>>>(snapshot, edit at) else fail :damaged
  if at != snapshot.size { fail :damaged }
  Contents { latest, departed, held }
}

// Returns the same entries in the same order, numbered from 0, so that no snapshot can make a map
// run out of ids. Returns none if an entry is both held and departed, or has a parent that isn't an
// older entry. That rules out circles.
pub fn Contents.renumbered<K: Copy + Owned, V: Owned>(take self) -> Contents<K, V>? {
  claim (result is not none) == (old self).is_ordered()
  claim if result is some(new) {
    new.is_ordered() and new.is_compact() and new.is_renumbered(old self, (old self).ids())
  }

  if @departed.any((id, _) => @held.has(id)) { return none }
  var departed = Map<Id, Ending<K>>(), held = Map<Id, Entry<K, V>>(), new_ids = Map<Id, Id>()
  ids = @ids()
  for new_id, id in ids {
    invariant every other: Id {
      identical(@held.get(other), if new_ids.has(other) { none } else { (old @held).get(other) })
    }

    invariant every other, n in new_ids { n < new_id and ids[n] == other }
    invariant every n in 0..new_id { new_ids.get(ids[n]) == n }
    invariant departed.size + held.size == new_id
    invariant every n: Id {
      if n >= new_id { not held.has(n) and not departed.has(n) }
    }

    invariant every n in 0..new_id {
      is_renumbered_entry(held.get(n), (old @held).get(ids[n]), ids)
        and identical(departed.get(n), @departed.get(ids[n]))
    }

    invariant every n, entry in held {
      every parent in entry.parents { parent < n }
    }

    if @held.swap_remove(id) is some(entry) {
      parents = try translated(entry.parents, new_ids)
      held[new_id] = Entry { ..entry, parents }
    } else {
      departed[new_id] = @departed[id]
    }

    new_ids[id] = new_id
  }

  Contents { latest: @latest, departed, held }
}

// Returns the id of each entry, held or departed, oldest first.
pub fn Contents.ids(self) -> List<Id> {
  claim result.size == @departed.size + @held.size
  claim every id: Id { result.has(id) == @has(id) }
  claim if (every id, _ in @departed { not @held.has(id) }) { is_ascending(result) }

  (@departed.keys() + @held.keys()).sorted()
}

fn translated(ids: [Id], new_ids: Map<Id, Id>) -> List<Id>? {
  claim (result is not none) == every id in ids { new_ids.has(id) }
  claim if result is some(new) {
    new.size == ids.size and every i, id in ids { new_ids.get(id) == new[i] }
  }

  var new = List<Id>()
  for id in ids { new.push(try new_ids.get(id)) }
  new
}
