// A map whose entries lapse at fixed deadlines, after idleness or along with the entries they
// depend on, and are handed back in bounded sweeps.
//
// The map never reads a clock, so each call takes the current time.

pub module

part parts/definitions, parts/finding, parts/restoring, parts/sweeping, parts/upkeep
part proofs/expiring, proofs/mirrors

must only panic explicitly

import bytes { Anywhere, Bytes }
import ./internal/dependents { Dependents }
import ./internal/entries { Departure, Entries, Entry, Id }
import ./internal/snapshots { Checked, Contents }
import ./internal/timer { Timer }

// Why an entry lapsed. `dependency` has the key of an entry that it depended on, which lapsed or
// was removed or replaced. Of reasons that came at the same moment, the first one listed here is
// given.
pub type Reason<K: Owned> = deadline | idle | dependency(K)

// A key may be a secret, such as a session's token, so messages leave it out.
pub Reason<K> is Shown {
  fn text(self) -> Text {
    match self {
      :deadline => "reached its deadline"
      :idle => "was idle for too long"
      :dependency(_) => "lost a dependency"
    }
  }
}

// Why `put_dependent` refused an entry, with the key in `depends_on` that's at fault.
pub type BadDependency<K: Owned> =
  // That key has no live entry.
  | absent(K)
  // That key's entry is the one being replaced, or depends on it, so this call would end it.
  | circular(K)

pub BadDependency<K> is Shown {
  fn text(self) -> Text {
    match self {
      :absent(_) => "an entry can't depend on a key that has no live entry"
      :circular(_) => "an entry can't depend on the one that it replaces, directly or not"
    }
  }
}

// Why `save` refused a map. Its `key` is that of an entry to remove or sweep before you try again.
pub type Unsavable<K: Owned> = snapshots.Unsavable<K>

// Why `restore` refused a snapshot: `:unknown_version(version)` or `:damaged`.
pub type BadSnapshot = snapshots.BadSnapshot

// An entry that a sweep hands back. `at` is when it lapsed, and not when it was swept.
pub data Lapsed<K: Owned, V: Owned> { key: K, value: V, reason: Reason<K>, at: Moment }

// What a sweep hands back, earliest first, and when to sweep again (see `next_sweep`).
pub data Sweep<K: Owned, V: Owned> { lapsed: List<Lapsed<K, V>>, next: Moment? }

pub type ExpiringMap<K: Key + Copy + Owned, V: Owned> {
  internal readonly entries: Entries<K, V>,
  internal readonly dependents: Dependents<K>,
  // The newest entry under each key, which may be left out if it has lapsed. A lapsed one stays in
  // `entries` even if its key is reused.
  internal readonly ids: Map<K, Id>,
  // The latest time of a put, a touch, a removal or a clear, or at which an entry that was handed
  // back lapsed. It keeps a clock that steps back from reviving an entry.
  internal readonly latest: Moment?,
  // Every entry that a sweep has ever handed back. Only proofs see this, so it takes no memory.
  internal readonly handed_back: ProofOnly<List<Id>> = proof_only([]),
  // How each entry that has left the map ended. This too is only for proofs.
  departures: ProofOnly<SpecMap<Id, Departure<K>>> = proof_only(SpecMap<Id, Departure<K>>()),
}
  // No entry is handed back twice.
  claim every id in @handed_back { id < @entries.next_id and not @entries.by_id.has(id) }
  claim every j in 0..@handed_back.size {
    every i in 0..j { @handed_back[i] != @handed_back[j] }
  }
  // Each key leads to an entry that has that key.
  claim every key, id in @ids { @entries.by_id.get(id) is some(entry) and entry.key == key }
  // An entry that its key doesn't lead to has lapsed, so no live entry is out of reach.
  claim every id, entry in @entries.by_id {
    @ids.get(entry.key) == id or (@latest is some(latest) and not @entries.lives(id, latest))
  }
  // No key leads to an entry that has a newer one, and no entry was touched in the future.
  claim every id, entry in @entries.by_id {
    (if @ids.get(entry.key) is some(newest) { id <= newest })
      and @latest is some(latest)
      and entry.timer.touched <= latest
  }
  // The links are exactly those that the entries name.
  claim every parent: Id, child: Id {
    @dependents.links(parent, child)
      == (@entries.by_id.get(child) is some(entry) and entry.parents.has(parent))
  }
  claim @dependents.has_the_timers_of(@entries)
  // A parent is either held or has departed, and it didn't depart in the future.
  claim every parent: Id, child: Id {
    if @dependents.links(parent, child) {
      @entries.by_id.has(parent) or @dependents.departed_at(parent) is not none
    }
  }
  claim every parent: Id {
    if @dependents.departed_at(parent) is some(at) {
      parent < @entries.next_id
        and not @entries.by_id.has(parent)
        and @latest is some(latest)
        and at <= latest
    }
  }
  // What's kept about a departed parent is true.
  claim every parent: Id {
    if @dependents.departed_at(parent) is some(at) {
      @departures.get(parent) is some(departure)
        and departure.at == at
        and @dependents.departed_key(parent) == departure.key
    }
  }

pub fn ExpiringMap.new() -> ExpiringMap<K, V> {
  claim result.entries.by_id.is_empty() and result.entries.next_id == 0
  claim result.handed_back.is_empty()

  ExpiringMap { entries: Entries.new(), dependents: Dependents.new(), ids: Map(), latest: none }
}

// Stores a value, which lapses at its `deadline`, or once it has gone untouched for `idle`,
// whichever comes first. With neither, it stays until it's removed.
//
// If the key has a live entry, this removes that one and returns its value. What depended on the
// old entry lapses, so to change just the value, use `get`.
pub fn ExpiringMap.put(
  edit self,
  key: K,
  take value: V,
  now: Moment,
  deadline: Moment? = none,
  idle: Duration? = none,
) -> ignorable V? {
  claim identical(result, (old self).get(key, now)) and @has_stored(old self, key, now)
  claim @entries.by_id.get(old @entries.next_id) is some(entry)
    and identical(entry.value, old value)
    and entry.timer == Timer { deadline, idle, touched: old @time(now) }
    and entry.parents.is_empty()

  timer = Timer { deadline, idle, touched: @time(now) }
  @store(Entry { key, value, timer, parents: [] }, now)
}

// Like `put`, for a value that also lapses as soon as any of the entries in `depends_on` ends. If
// this fails, the map is left as it was, and the value is dropped.
pub fn ExpiringMap.put_dependent(
  edit self,
  key: K,
  take value: V,
  now: Moment,
  depends_on: [K],
  deadline: Moment? = none,
  idle: Duration? = none,
) -> ignorable V? fails BadDependency<K> {
  claim if succeeds {
    identical(result, (old self).get(key, now)) and @has_stored(old self, key, now)
  } else {
    identical(self, old self)
  }

  claim if succeeds {
    @entries.by_id.get(old @entries.next_id) is some(entry)
      and identical(entry.value, old value)
      and entry.timer == Timer { deadline, idle, touched: old @time(now) }
      and (old self).finds_each(depends_on, entry.parents, now)
  }

  claim fails == any parent_key in depends_on { (old self).refuses(key, parent_key, now) }
  claim if fails problem { (old self).refusal(key, depends_on, now) == problem }

  parents = @parents_for(key, depends_on, now)
  timer = Timer { deadline, idle, touched: @time(now) }
  @store(Entry { key, value, timer, parents }, now)
}

// Returns the value of a live entry, which you can read or change in place. That isn't a touch.
pub fn ExpiringMap.get(self, key: K, now: Moment) -> edit V? {
  try @entries.value(try @live_id(key, now))
}

// Returns true if the key has a live entry.
pub fn ExpiringMap.has(self, key: K, now: Moment) -> Bool {
  claim result == (@found(key, now) is not none)

  @live_id(key, now) is not none
}

// Returns the keys of the live entries, in the order that they were put.
pub fn ExpiringMap.keys(self, now: Moment) -> List<K> {
  claim result == @entries.live_keys_below(@entries.next_id, @time(now))

  // They're exactly the keys that a lookup finds, and none is listed twice.
  claim every key: K {
    result.count_of(key) == if @found(key, now) is none { 0 } else { 1 }
  } by {
    lists_what_is_found(self, key, @entries.next_id, now)
  }

  @entries.live_keys(@time(now))
}

// Starts a live entry's idle allowance again, and returns true. Returns false if there's no such
// entry, since one that has lapsed can't be revived. The entries that it depends on aren't touched.
pub fn ExpiringMap.touch(edit self, key: K, now: Moment) -> Bool {
  claim result == ((old self).found(key, now) is not none)
  claim match (old self).found(key, now) {
    some(id) => @entries.has_touched(old @entries, id, old @time(now))
    none => identical(@entries, old @entries)
  }

  claim identical(@ids, old @ids) and @latest == old @time(now) and @handed_back == old @handed_back
  claim identical(@departures, old @departures)

  @advance(now)
  id = @live_id(key, now) else return false
  time = @time(now)
  @entries.touch(id, time)
  @dependents.follow_touch(id, @entries)
  proof entries.all_stay_lapsed(old @entries, @entries, time, time)
  true
}

// Removes a live entry and returns its value, and whatever depends on it lapses. An entry that has
// lapsed is left for a sweep.
pub fn ExpiringMap.remove(edit self, key: K, now: Moment) -> ignorable V? {
  claim identical(result, (old self).get(key, now)) and @keeps_the_rest_of(old self, key, now)
  claim @ids.get(key) == if result is none { (old @ids).get(key) } else { none }
  claim @entries.next_id == old @entries.next_id

  @advance(now)
  entry = @take_out(try @live_id(key, now), @time(now))
  take entry.value
}

// Removes all of the live entries at the same moment, and returns their keys and values in the
// order that they were put. Entries that have lapsed are left for a sweep.
pub fn ExpiringMap.clear(edit self, now: Moment) -> ignorable List<(K, V)> {
  spec time = old @time(now)
  spec listed = (old @entries).live_keys_below(old @entries.next_id, time)

  // It returns what `keys` would list, with the values that `get` would find.
  claim result.size == listed.size and every i, pair in result {
    pair.0 == listed[i]
      and (old self).found(listed[i], now) is some(id)
      and identical(pair.1, (old @entries).by_id[id].value)
  }

  claim @has_removed(old self, listed, now)

  // No lookup finds anything afterward, whatever its time, and no lapsed entry is lost.
  claim every key: K, later: Moment { @found(key, later) is none }
  claim every id: Id {
    identical(
      @entries.by_id.get(id),
      if (old @entries).lives(id, time) { none } else { (old @entries).by_id.get(id) },
    )
  }

  // Each value that leaves the map is returned, once.
  claim every value: V {
    (old @entries).count_of(value)
      == @entries.count_of(value) + result.count(pair => identical(pair.1, value))
  }

  @advance(now)

  // What's live is settled first, since taking an entry out ends those that depend on it.
  keys = @keys(now)
  var cleared = List<(K, V)>()
  proof entries.all_stay_lapsed(@entries, @entries, old @latest else now, time)
  for done, key in keys {
    invariant @has_removed(old self, keys[..done], now)
    invariant cleared.size == done and every i, pair in cleared {
      pair.0 == keys[i]
        and (old self).found(keys[i], now) is some(found)
        and identical(pair.1, (old @entries).by_id[found].value)
    }

    invariant every value: V {
      (old @entries).count_of(value)
        == @entries.count_of(value) + cleared.count(pair => identical(pair.1, value))
    }

    prove keys.count_of(key) == 1 and not keys[..done].has(key)
    prove @ids.get(key) is some(id) and (old self).found(key, now) == id
    id = @ids.get(key) else panic("a live entry's key leads to it")
    spec before = @entries
    entry = @take_out(id, @time(now))
    proof entries.counts_differ_at(before, @entries, id, id)
    cleared.push((key, take entry.value))
  }

  prove every id: Id, later: Moment { not @entries.lives(id, @time(later)) } by {
    if id < @entries.next_id {
      entries.stays_lapsed(old @entries, @entries, id, time, @time(later))
    }
  }

  cleared
}

// Removes the entries that have lapsed and hands them back, earliest first, up to `limit` of them.
pub fn ExpiringMap.sweep(edit self, now: Moment, limit: Size) -> Sweep<K, V> {
  spec time = old @time(now)
  spec earlier = old @handed_back.size
  claim @is_swept_from(old self) and @has_the_time_of(old self, result.lapsed)
  claim @handed_back.size == earlier + result.lapsed.size
  claim every i, lapsed in result.lapsed {
    (old self).is_reported_by(@handed_back[earlier + i], lapsed, time)
  }

  // Each value that leaves the map is handed back, once.
  claim every value: V {
    (old @entries).count_of(value)
      == @entries.count_of(value) + result.lapsed.count(lapsed => identical(lapsed.value, value))
  }

  // It goes earliest first, and a later sweep will report the same times as this one would have.
  claim every i, lapsed in result.lapsed {
    @lasts_until(lapsed.at)
      and every earlier_one in result.lapsed[..i] { earlier_one.at <= lapsed.at }
  }

  claim @has_the_ends_of(old self)

  // It stops at its limit, or else when all that's left is live.
  claim result.lapsed.size <= limit and result.next == @next_sweep(now)
  claim result.lapsed.size == limit or every id, _ in @entries.by_id { @entries.lives(id, time) }

  var lapsed = List<Lapsed<K, V>>()
  while lapsed.size < limit and @is_due(now) {
    invariant @is_swept_from(old self) and @has_the_time_of(old self, lapsed)
    invariant @has_the_ends_of(old self)
    invariant @handed_back.size == earlier + lapsed.size
    invariant every i, report in lapsed {
      (old self).is_reported_by(@handed_back[earlier + i], report, time)
    }

    invariant every report in lapsed { @lasts_until(report.at) }
    invariant every j in 0..lapsed.size {
      every i in 0..j { lapsed[i].at <= lapsed[j].at }
    }

    decreases limit - lapsed.size

    lapsed.push(@take_first(now))
  }

  prove every id, _ in @entries.by_id { @is_due(now) or @entries.lives(id, time) } by {
    lives_until_due(self, id, now)
  }

  Sweep { lapsed, next: @next_sweep(now) }
}

// Returns when a sweep will next have something to hand back. That's `now` if it already has, and
// none if nothing is set to lapse. A later `put` or `remove` can bring it forward.
pub fn ExpiringMap.next_sweep(self, now: Moment) -> Moment? {
  // Nothing that's held lapses before the time that this gives.
  claim every id: Id, time: Moment {
    if @entries.by_id.has(id) and time >= now and not (result is some(next) and next <= time) {
      @entries.lives(id, @time(time))
    }
  } by {
    lives_until_due(self, id, time)
  }

  // Something has lapsed by then, so a sweep at that time isn't wasted.
  claim if result is some(next) {
    next >= now and any id, _ in @entries.by_id { not @entries.lives(id, @time(next)) }
  } by {
    if result is some(next) { has_lapsed_when_due(self, next) }
  }

  if @is_due(now) { now } else { @first_lapse() }
}

// Returns a snapshot of the map for `restore`, with the entries that are waiting for a sweep too.
// It holds the keys and values unencrypted. It reads them back, and fails if `restore` would refuse
// the snapshot.
pub fn ExpiringMap.save<K: Key + Copy + Owned + Bytes<Anywhere>, V: Owned + Bytes<Anywhere>>(
  self,
) -> List<u8> fails Unsavable<K> {
  claim if succeeds { snapshots.gives_version(result) }

  snapshots.write(@latest, @dependents.departed_parents(), @entries.by_id)
}

// Returns the map as it was when `snapshot` was saved, with the same time. That isn't a touch, and
// whatever has lapsed since is left for a sweep.
pub fn ExpiringMap.restore<K: Key + Copy + Owned + Bytes<Anywhere>, V: Owned + Bytes<Anywhere>>(
  snapshot: [u8],
) -> ExpiringMap<K, V> fails BadSnapshot {
  ExpiringMap.from_contents(snapshots.read_contents<K, V>(snapshot)) else fail :damaged
}
