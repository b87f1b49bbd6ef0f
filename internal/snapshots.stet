// Writes what a map holds as bytes, and reads it back. snapshot_checks.stet then looks for
// contradictions in what was read, and the map builds its indexes afresh.
//
// A snapshot is `signature`, followed by the version and an `Encoded`, in Stet's binary format.
// Every version has to begin with those first two. The fields of Contents, Entry, Departure and
// Timer are all part of the format.

part snapshot_checks, proofs/snapshots

import bytes { Anywhere, Bytes }
import ./entries { Departure, Entry, Id, lives_in }
import ./oldest_first { OldestFirst }

const signature = "expiring map"
const version = 1

// Why `restore` refused a snapshot.
pub type BadSnapshot =
  // The snapshot gives this version of the format, which this release can't read.
  | unknown_version(Int)
  // It's cut short, isn't a snapshot, has keys or values that can't be read as the types asked for,
  // or contradicts itself.
  | damaged

pub BadSnapshot is Shown {
  fn text(self) -> Text {
    match self {
      :unknown_version(found) => "the snapshot has version {found}, and only {version} can be read"
      :damaged => "the snapshot is damaged, or isn't of a map with these types of keys and values"
    }
  }
}

// Why `save` refused a map. `key` is that of an entry that `restore` would have refused.
pub data Unsavable<K: Owned> { key: K }

pub Unsavable<K> is Shown {
  fn text(self) -> Text {
    "an entry can't be saved, since the snapshot couldn't be restored"
  }
}

// The entry, held or departed, that couldn't be written or restored.
pub data AtFault { id: Id }

pub data Contents<K: Owned, V: Owned> {
  latest: Moment?,
  // The entries that have left the map, and that some of those in `held` still depend on.
  departed: Map<Id, Departure<K>>,
  held: Map<Id, Entry<K, V>>,
}

// Each key and value is written by itself, so it reads back just as it does when the user writes
// it.
type Encoded = Contents<List<u8>, List<u8>>

Contents<K: Bytes<For> + Owned, V: Bytes<For> + Owned> is Bytes

// Returns a snapshot, unless `restore` would refuse it. This takes the fields of `Contents` one by
// one, so that it needn't copy any value.
pub fn write<K: Key + Copy + Bytes<Anywhere> + Owned, V: Bytes<Anywhere> + Owned>(
  latest: Moment?,
  departed: Map<Id, Departure<K>>,
  held: Map<Id, Entry<K, V>>,
) -> List<u8> fails Unsavable<K> {
  claim if succeeds { gives_version(result) }
  claim if succeeds {
    read_contents<K, V>(result).has_the_shape_of(latest, departed, held)
  }

  claim if succeeds and latest is some(time) {
    read_contents<K, V>(result).live_ones_are_newest(time)
  }

  encoded = encode_restorable(latest, departed, held) catch fault {
    fail Unsavable { key: key_at_fault(fault, departed, held) }
  }

  snapshot = framed(encoded)
  spec saved = decode_all<K, V>(encoded)
  prove read_contents<K, V>(snapshot).has_the_shape_of(latest, departed, held)
  prove read_contents<K, V>(snapshot).holds_the_same_as(saved)
  proof copies_clash_alike(saved)
  snapshot
}

// Encodes the entries, and then takes the two steps of a restore that depend on how the user's
// types read back. A map's own entries pass the other checks (`saves_sound_contents`).
fn encode_restorable<K: Key + Copy + Bytes<Anywhere> + Owned, V: Bytes<Anywhere> + Owned>(
  latest: Moment?,
  departed: Map<Id, Departure<K>>,
  held: Map<Id, Entry<K, V>>,
) -> Encoded fails AtFault {
  encoded = encode_all(latest, departed, held)
  _ = decode_all<K, V>(encoded).check_live_ones_are_newest()
  encoded
}

fn key_at_fault<K: Copy + Owned, V: Owned>(
  fault: AtFault,
  departed: Map<Id, Departure<K>>,
  held: Map<Id, Entry<K, V>>,
) -> K {
  if held.get(fault.id) is some(entry) { return entry.key }
  departure = departed.get(fault.id) else panic("the entry at fault is held or departed")
  departure.key
}

pub fn read_contents<K: Bytes<Anywhere> + Owned, V: Bytes<Anywhere> + Owned>(
  snapshot: [u8],
) -> Contents<K, V> fails BadSnapshot {
  encoded = unframed(snapshot)
  decode_all<K, V>(encoded) catch _ { fail :damaged }
}

fn framed(encoded: Encoded) -> List<u8> {
  claim gives_version(result)
  claim bytes.is_copy(some(unframed(result)), encoded)

  var snapshot = copy signature.bytes
  bytes.encode_to(version, edit snapshot)
  bytes.encode_to(encoded, edit snapshot)
  snapshot
}

fn unframed(snapshot: [u8]) -> Encoded fails BadSnapshot {
  if not snapshot.starts_with(signature) { fail :damaged }
  var at: Int = signature.size
  found = bytes.try_decode_at<Int>(snapshot, edit at) else fail :damaged
  if found != version { fail :unknown_version(found) }
  encoded = bytes.try_decode_at<Encoded>(snapshot, edit at) else fail :damaged
  if at != snapshot.size { fail :damaged }
  encoded
}

fn encode_all<K: Bytes<Anywhere> + Owned, V: Bytes<Anywhere> + Owned>(
  latest: Moment?,
  departed: Map<Id, Departure<K>>,
  held: Map<Id, Entry<K, V>>,
) -> Encoded fails AtFault {
  claim if succeeds {
    result.latest == latest
      and (every id: Id {
        result.departed.has(id) == departed.has(id) and result.held.has(id) == held.has(id)
      })
      and (every id, departure in result.departed {
        departure.key == encode(departed[id].key) and departure.at == departed[id].at
      })
      and every id, entry in result.held {
        entry.key == encode(held[id].key)
          and entry.value == encode(held[id].value)
          and entry.timer == held[id].timer
          and entry.parents == held[id].parents
      }
  }

  var encoded = Encoded { latest, departed: Map(), held: Map() }
  for id, departure in departed {
    key = encode(departure.key) else fail AtFault { id }
    encoded.departed[id] = Departure { key, at: departure.at }
  }

  for id, entry in held {
    key = encode(entry.key) else fail AtFault { id }
    value = encode(entry.value) else fail AtFault { id }
    encoded.held[id] = Entry { key, value, timer: entry.timer, parents: entry.parents }
  }

  encoded
}

fn decode_all<K: Bytes<Anywhere> + Owned, V: Bytes<Anywhere> + Owned>(
  encoded: Encoded,
) -> Contents<K, V> fails AtFault {
  claim succeeds
    == ((every _, departure in encoded.departed { bytes.try_decode<K>(departure.key) is not none })
      and every _, entry in encoded.held {
        bytes.try_decode<K>(entry.key) is not none and bytes.try_decode<V>(entry.value) is not none
      })

  claim if succeeds {
    result.latest == encoded.latest
      and (every id: Id {
        result.departed.has(id) == encoded.departed.has(id)
          and result.held.has(id) == encoded.held.has(id)
      })
      and (every id, departure in result.departed {
        identical(some(departure.key), bytes.try_decode<K>(encoded.departed[id].key))
          and departure.at == encoded.departed[id].at
      })
      and every id, entry in result.held {
        identical(some(entry.key), bytes.try_decode<K>(encoded.held[id].key))
          and identical(some(entry.value), bytes.try_decode<V>(encoded.held[id].value))
          and entry.timer == encoded.held[id].timer
          and entry.parents == encoded.held[id].parents
      }
  }

  var contents = Contents<K, V> { latest: encoded.latest, departed: Map(), held: Map() }
  for id, departure in encoded.departed {
    key = bytes.try_decode<K>(departure.key) else fail AtFault { id }
    contents.departed[id] = Departure { key, at: departure.at }
  }

  for id, entry in encoded.held {
    key = bytes.try_decode<K>(entry.key) else fail AtFault { id }
    value = bytes.try_decode<V>(entry.value) else fail AtFault { id }
    contents.held[id] = Entry { key, value, timer: entry.timer, parents: entry.parents }
  }

  contents
}

// Returns none for a value that's nested too deeply to write. This has no claim that it reads
// back, since `stet add` would try that for any type, and fail. `restart` in proved.stet shows it
// instead.
fn encode<T: Bytes<Anywhere>>(value: T) -> List<u8>? {
  var encoded = List<u8>()
  bytes.encode_deep_to(value, edit encoded) catch _ { return none }
  encoded
}

// Returns the same entries in the same order, numbered from 0, so that no snapshot can make a map
// run out of ids.
fn Contents.renumbered<K: Copy + Owned, V: Owned>(take self) -> Contents<K, V> {
  proved require @is_ordered()
  claim result.is_ordered() and result.is_compact()
  claim result.is_renumbered(old self, (old self).ids())

  var departed = Map<Id, Departure<K>>(), held = Map<Id, Entry<K, V>>(), new_ids = Map<Id, Id>()
  ids = @ids()
  departed.reserve(@departed.size)
  held.reserve(@held.size)
  new_ids.reserve(ids.size)
  for new_id, id in ids {
    invariant every other: Id {
      identical(@held.get(other), if new_ids.has(other) { none } else { (old @held).get(other) })
    }

    invariant every other, n in new_ids { n < new_id and ids[n] == other }
    invariant every n in 0..new_id { new_ids.get(ids[n]) == n }
    invariant departed.size + held.size == new_id
    invariant every n in 0..new_id { held.has(n) != departed.has(n) }
    invariant every n: Id {
      if n >= new_id { not held.has(n) and not departed.has(n) }
    }

    invariant every n in 0..new_id {
      is_renumbered_entry(held.get(n), (old @held).get(ids[n]), ids)
        and identical(departed.get(n), @departed.get(ids[n]))
    }

    invariant every n, entry in held {
      every parent in entry.parents { parent < n }
    }

    if @held.swap_remove(id) is some(entry) {
      parents = translated(entry.parents, new_ids)
      held[new_id] = Entry { ..entry, parents }
    } else {
      // The panic can't happen. It stands in for a guard that a user's release fails to prove.
      prove @departed.has(id)
      departed[new_id] = @departed.get(id) else panic("each id is of a held or a departed entry")
    }

    new_ids[id] = new_id
  }

  Contents { latest: @latest, departed, held }
}

// Returns the id of each entry, held or departed, oldest first.
pub fn Contents.ids(self) -> List<Id> {
  claim result.size == @departed.size + @held.size
  claim every id: Id { result.has(id) == @has(id) }
  claim if (every id, _ in @departed { not @held.has(id) }) { is_ascending(result) }

  (@departed.keys() + @held.keys()).sorted()
}

fn translated(ids: [Id], new_ids: Map<Id, Id>) -> List<Id> {
  proved require every id in ids { new_ids.has(id) }
  claim result.size == ids.size and every i, id in ids { new_ids.get(id) == result[i] }

  var new = List<Id>()
  new.reserve(ids.size)
  for id in ids {
    new.push(new_ids.get(id) else panic("a parent is renumbered before its child"))
  }

  new
}
