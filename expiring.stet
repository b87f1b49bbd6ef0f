// A map whose entries lapse at fixed deadlines, after idleness or along with the entries they
// depend on, and are handed back in bounded sweeps.
//
// The map never reads a clock, so each call takes the current time.

pub module

part proofs/expiring, proofs/mirrors

must only panic explicitly

import bytes { Anywhere, Bytes }
import ./internal/dependents { Dependents }
import ./internal/entries { Departure, Entries, Entry, Id }
import ./internal/snapshots { Checked, Contents }
import ./internal/timer { Timer }

// Why an entry lapsed. `dependency` has the key of an entry that it depended on, which lapsed or
// was removed or replaced. Of reasons that came at the same moment, the first one listed here is
// given.
pub type Reason<K: Owned> = deadline | idle | dependency(K)

// A key may be a secret, such as a session's token, so messages leave it out.
pub Reason<K> is Shown {
  fn text(self) -> Text {
    match self {
      :deadline => "reached its deadline"
      :idle => "was idle for too long"
      :dependency(_) => "lost a dependency"
    }
  }
}

// Why `put_dependent` refused an entry, with the key in `depends_on` that's at fault.
pub type BadDependency<K: Owned> =
  // That key has no live entry.
  | absent(K)
  // That key's entry is the one being replaced, or depends on it, so this call would end it.
  | circular(K)

pub BadDependency<K> is Shown {
  fn text(self) -> Text {
    match self {
      :absent(_) => "an entry can't depend on a key that has no live entry"
      :circular(_) => "an entry can't depend on the one that it replaces, directly or not"
    }
  }
}

// Why `save` refused a map. Its `key` is that of an entry to remove or sweep before you try again.
pub type Unsavable<K: Owned> = snapshots.Unsavable<K>

// Why `restore` refused a snapshot: `:unknown_version(version)` or `:damaged`.
pub type BadSnapshot = snapshots.BadSnapshot

// An entry that a sweep hands back. `at` is when it lapsed, and not when it was swept.
pub data Lapsed<K: Owned, V: Owned> { key: K, value: V, reason: Reason<K>, at: Moment }

// What a sweep hands back, earliest first, and when to sweep again (see `next_sweep`).
pub data Sweep<K: Owned, V: Owned> { lapsed: List<Lapsed<K, V>>, next: Moment? }

pub type ExpiringMap<K: Key + Copy + Owned, V: Owned> {
  internal readonly entries: Entries<K, V>,
  dependents: Dependents<K>,
  // The newest entry under each key, which may be left out if it has lapsed. A lapsed one stays in
  // `entries` even if its key is reused.
  internal readonly ids: Map<K, Id>,
  // The latest time of a put, a touch, a removal or a clear, or at which an entry that was handed
  // back lapsed. It keeps a clock that steps back from reviving an entry.
  internal readonly latest: Moment?,
  // Every entry that a sweep has ever handed back. Only proofs see this, so it takes no memory.
  internal readonly handed_back: ProofOnly<List<Id>> = proof_only([]),
  // How each entry that has left the map ended. This too is only for proofs.
  departures: ProofOnly<SpecMap<Id, Departure<K>>> = proof_only(SpecMap<Id, Departure<K>>()),
}
  // No entry is handed back twice.
  claim every id in @handed_back { id < @entries.next_id and not @entries.by_id.has(id) }
  claim every j in 0..@handed_back.size {
    every i in 0..j { @handed_back[i] != @handed_back[j] }
  }
  // Each key leads to an entry that has that key.
  claim every key, id in @ids { @entries.by_id.get(id) is some(entry) and entry.key == key }
  // An entry that its key doesn't lead to has lapsed, so no live entry is out of reach.
  claim every id, entry in @entries.by_id {
    @ids.get(entry.key) == id or (@latest is some(latest) and not @entries.lives(id, latest))
  }
  // No key leads to an entry that has a newer one, and no entry was touched in the future.
  claim every id, entry in @entries.by_id {
    (if @ids.get(entry.key) is some(newest) { id <= newest })
      and @latest is some(latest)
      and entry.timer.touched <= latest
  }
  // The links are exactly those that the entries name.
  claim every parent: Id, child: Id {
    @dependents.links(parent, child)
      == (@entries.by_id.get(child) is some(entry) and entry.parents.has(parent))
  }
  claim @dependents.has_the_timers_of(@entries)
  // A parent is either held or has departed, and it didn't depart in the future.
  claim every parent: Id, child: Id {
    if @dependents.links(parent, child) {
      @entries.by_id.has(parent) or @dependents.departed_at(parent) is not none
    }
  }
  claim every parent: Id {
    if @dependents.departed_at(parent) is some(at) {
      parent < @entries.next_id
        and not @entries.by_id.has(parent)
        and @latest is some(latest)
        and at <= latest
    }
  }
  // What's kept about a departed parent is true.
  claim every parent: Id {
    if @dependents.departed_at(parent) is some(at) {
      @departures.get(parent) is some(departure)
        and departure.at == at
        and @dependents.departed_key(parent) == departure.key
    }
  }

pub fn ExpiringMap.new() -> ExpiringMap<K, V> {
  claim result.entries.by_id.is_empty() and result.entries.next_id == 0
  claim result.handed_back.is_empty()

  ExpiringMap { entries: Entries.new(), dependents: Dependents.new(), ids: Map(), latest: none }
}

// Stores a value, which lapses at its `deadline`, or once it has gone untouched for `idle`,
// whichever comes first. With neither, it stays until it's removed.
//
// If the key has a live entry, this removes that one and returns its value. What depended on the
// old entry lapses, so to change just the value, use `get`.
pub fn ExpiringMap.put(
  edit self,
  key: K,
  take value: V,
  now: Moment,
  deadline: Moment? = none,
  idle: Duration? = none,
) -> ignorable V? {
  claim identical(result, (old self).get(key, now)) and @has_stored(old self, key, now)
  claim @entries.by_id.get(old @entries.next_id) is some(entry)
    and identical(entry.value, old value)
    and entry.timer == Timer { deadline, idle, touched: old @time(now) }
    and entry.parents.is_empty()

  timer = Timer { deadline, idle, touched: @time(now) }
  @store(Entry { key, value, timer, parents: [] }, now)
}

// Like `put`, for a value that also lapses as soon as any of the entries in `depends_on` ends. If
// this fails, the map is left as it was, and the value is dropped.
pub fn ExpiringMap.put_dependent(
  edit self,
  key: K,
  take value: V,
  now: Moment,
  depends_on: [K],
  deadline: Moment? = none,
  idle: Duration? = none,
) -> ignorable V? fails BadDependency<K> {
  claim if succeeds {
    identical(result, (old self).get(key, now)) and @has_stored(old self, key, now)
  } else {
    identical(self, old self)
  }

  claim if succeeds {
    @entries.by_id.get(old @entries.next_id) is some(entry)
      and identical(entry.value, old value)
      and entry.timer == Timer { deadline, idle, touched: old @time(now) }
      and (old self).finds_each(depends_on, entry.parents, now)
  }

  claim fails == any parent_key in depends_on { (old self).refuses(key, parent_key, now) }
  claim if fails problem { (old self).refusal(key, depends_on, now) == problem }

  parents = @parents_for(key, depends_on, now)
  timer = Timer { deadline, idle, touched: @time(now) }
  @store(Entry { key, value, timer, parents }, now)
}

// Returns the value of a live entry, which you can read or change in place. That isn't a touch.
pub fn ExpiringMap.get(self, key: K, now: Moment) -> edit V? {
  try @entries.value(try @live_id(key, now))
}

// Returns true if the key has a live entry.
pub fn ExpiringMap.has(self, key: K, now: Moment) -> Bool {
  claim result == (@found(key, now) is not none)

  @live_id(key, now) is not none
}

// Returns the keys of the live entries, in the order that they were put.
pub fn ExpiringMap.keys(self, now: Moment) -> List<K> {
  claim result == @entries.live_keys_below(@entries.next_id, @time(now))

  // They're exactly the keys that a lookup finds, and none is listed twice.
  claim every key: K {
    result.count_of(key) == if @found(key, now) is none { 0 } else { 1 }
  } by {
    lists_what_is_found(self, key, @entries.next_id, now)
  }

  @entries.live_keys(@time(now))
}

// Starts a live entry's idle allowance again, and returns true. Returns false if there's no such
// entry, since one that has lapsed can't be revived. The entries that it depends on aren't touched.
pub fn ExpiringMap.touch(edit self, key: K, now: Moment) -> Bool {
  claim result == ((old self).found(key, now) is not none)
  claim match (old self).found(key, now) {
    some(id) => @entries.has_touched(old @entries, id, old @time(now))
    none => identical(@entries, old @entries)
  }

  claim identical(@ids, old @ids) and @latest == old @time(now) and @handed_back == old @handed_back
  claim identical(@departures, old @departures)

  @advance(now)
  id = @live_id(key, now) else return false
  time = @time(now)
  @entries.touch(id, time)
  @dependents.follow_touch(id, @entries)
  proof entries.all_stay_lapsed(old @entries, @entries, time, time)
  true
}

// Removes a live entry and returns its value, and whatever depends on it lapses. An entry that has
// lapsed is left for a sweep.
pub fn ExpiringMap.remove(edit self, key: K, now: Moment) -> ignorable V? {
  claim identical(result, (old self).get(key, now)) and @keeps_the_rest_of(old self, key, now)
  claim @ids.get(key) == if result is none { (old @ids).get(key) } else { none }
  claim @entries.next_id == old @entries.next_id

  @advance(now)
  entry = @take_out(try @live_id(key, now), @time(now))
  take entry.value
}

// Removes all of the live entries at the same moment, and returns their keys and values in the
// order that they were put. Entries that have lapsed are left for a sweep.
pub fn ExpiringMap.clear(edit self, now: Moment) -> ignorable List<(K, V)> {
  spec time = old @time(now)
  spec listed = (old @entries).live_keys_below(old @entries.next_id, time)

  // It returns what `keys` would list, with the values that `get` would find.
  claim result.size == listed.size and every i, pair in result {
    pair.0 == listed[i]
      and (old self).found(listed[i], now) is some(id)
      and identical(pair.1, (old @entries).by_id[id].value)
  }

  claim @has_removed(old self, listed, now)

  // No lookup finds anything afterward, whatever its time, and no lapsed entry is lost.
  claim every key: K, later: Moment { @found(key, later) is none }
  claim every id: Id {
    identical(
      @entries.by_id.get(id),
      if (old @entries).lives(id, time) { none } else { (old @entries).by_id.get(id) },
    )
  }

  // Each value that leaves the map is returned, once.
  claim every value: V {
    (old @entries).count_of(value)
      == @entries.count_of(value) + result.count(pair => identical(pair.1, value))
  }

  @advance(now)

  // What's live is settled first, since taking an entry out ends those that depend on it.
  keys = @keys(now)
  var cleared = List<(K, V)>()
  proof entries.all_stay_lapsed(@entries, @entries, old @latest else now, time)
  for done, key in keys {
    invariant @has_removed(old self, keys[..done], now)
    invariant cleared.size == done and every i, pair in cleared {
      pair.0 == keys[i]
        and (old self).found(keys[i], now) is some(found)
        and identical(pair.1, (old @entries).by_id[found].value)
    }

    invariant every value: V {
      (old @entries).count_of(value)
        == @entries.count_of(value) + cleared.count(pair => identical(pair.1, value))
    }

    prove keys.count_of(key) == 1 and not keys[..done].has(key)
    prove @ids.get(key) is some(id) and (old self).found(key, now) == id
    id = @ids.get(key) else panic("a live entry's key leads to it")
    spec before = @entries
    entry = @take_out(id, @time(now))
    proof entries.counts_differ_at(before, @entries, id, id)
    cleared.push((key, take entry.value))
  }

  prove every id: Id, later: Moment { not @entries.lives(id, @time(later)) } by {
    if id < @entries.next_id {
      entries.stays_lapsed(old @entries, @entries, id, time, @time(later))
    }
  }

  cleared
}

// Removes the entries that have lapsed and hands them back, earliest first, up to `limit` of them.
pub fn ExpiringMap.sweep(edit self, now: Moment, limit: Size) -> Sweep<K, V> {
  spec time = old @time(now)
  spec earlier = old @handed_back.size
  claim @is_swept_from(old self) and @has_the_time_of(old self, result.lapsed)
  claim @handed_back.size == earlier + result.lapsed.size
  claim every i, lapsed in result.lapsed {
    (old self).is_reported_by(@handed_back[earlier + i], lapsed, time)
  }

  // Each value that leaves the map is handed back, once.
  claim every value: V {
    (old @entries).count_of(value)
      == @entries.count_of(value) + result.lapsed.count(lapsed => identical(lapsed.value, value))
  }

  // It goes earliest first, and a later sweep will report the same times as this one would have.
  claim every i, lapsed in result.lapsed {
    @lasts_until(lapsed.at)
      and every earlier_one in result.lapsed[..i] { earlier_one.at <= lapsed.at }
  }

  claim @has_the_ends_of(old self)

  // It stops at its limit, or else when all that's left is live.
  claim result.lapsed.size <= limit and result.next == @next_sweep(now)
  claim result.lapsed.size == limit or every id, _ in @entries.by_id { @entries.lives(id, time) }

  var lapsed = List<Lapsed<K, V>>()
  while lapsed.size < limit and @is_due(now) {
    invariant @is_swept_from(old self) and @has_the_time_of(old self, lapsed)
    invariant @has_the_ends_of(old self)
    invariant @handed_back.size == earlier + lapsed.size
    invariant every i, report in lapsed {
      (old self).is_reported_by(@handed_back[earlier + i], report, time)
    }

    invariant every report in lapsed { @lasts_until(report.at) }
    invariant every j in 0..lapsed.size {
      every i in 0..j { lapsed[i].at <= lapsed[j].at }
    }

    decreases limit - lapsed.size

    lapsed.push(@take_first(now))
  }

  prove every id, _ in @entries.by_id { @is_due(now) or @entries.lives(id, time) } by {
    lives_until_due(self, id, now)
  }

  Sweep { lapsed, next: @next_sweep(now) }
}

// Returns when a sweep will next have something to hand back. That's `now` if it already has, and
// none if nothing is set to lapse. A later `put` or `remove` can bring it forward.
pub fn ExpiringMap.next_sweep(self, now: Moment) -> Moment? {
  // Nothing that's held lapses before the time that this gives.
  claim every id: Id, time: Moment {
    if @entries.by_id.has(id) and time >= now and not (result is some(next) and next <= time) {
      @entries.lives(id, @time(time))
    }
  } by {
    lives_until_due(self, id, time)
  }

  // Something has lapsed by then, so a sweep at that time isn't wasted.
  claim if result is some(next) {
    next >= now and any id, _ in @entries.by_id { not @entries.lives(id, @time(next)) }
  } by {
    if result is some(next) { has_lapsed_when_due(self, next) }
  }

  if @is_due(now) { now } else { @first_lapse() }
}

// Returns a snapshot of the map for `restore`, with the entries that are waiting for a sweep too.
// It holds the keys and values unencrypted. It reads them back, and fails if `restore` would refuse
// the snapshot.
pub fn ExpiringMap.save<K: Key + Copy + Owned + Bytes<Anywhere>, V: Owned + Bytes<Anywhere>>(
  self,
) -> List<u8> fails Unsavable<K> {
  claim if succeeds { snapshots.gives_version(result) }

  snapshots.write(@latest, @dependents.departed_parents(), @entries.by_id)
}

// Returns the map as it was when `snapshot` was saved, with the same time. That isn't a touch, and
// whatever has lapsed since is left for a sweep.
pub fn ExpiringMap.restore<K: Key + Copy + Owned + Bytes<Anywhere>, V: Owned + Bytes<Anywhere>>(
  snapshot: [u8],
) -> ExpiringMap<K, V> fails BadSnapshot {
  ExpiringMap.from_contents(snapshots.read_contents<K, V>(snapshot)) else fail :damaged
}

// Returns a map with the entries of `saved`, or none if they contradict each other.
fn ExpiringMap.from_contents(take saved: Contents<K, V>) -> ExpiringMap<K, V>? {
  claim (result is not none) == (old saved).is_sound()
  claim if result is some(map) {
    every original: ExpiringMap<K, V> {
      if original.holds(old saved) { map.mirrors(original, (old saved).ids()) }
    }
  }

  checked = saved.checked() catch _ { return none }
  ExpiringMap.rebuild(checked)
}

// Returns the map that holds a snapshot's contents, with its indexes built afresh.
fn ExpiringMap.rebuild(take checked: Checked<K, V>) -> ExpiringMap<K, V> {
  spec saved = old checked.contents

  proved require checked.is_valid()
  claim result.holds(saved) and result.entries.next_id == saved.departed.size + saved.held.size

  Checked { contents, live_ids: ids } = take checked
  Contents { latest, departed, held } = take contents
  count = departed.size + held.size
  entries = Entries.of(held, count)
  dependents = Dependents.of(entries, departed)
  proof all_live_as_saved(entries, saved, latest else Moment.epoch())
  ExpiringMap { entries, dependents, ids, latest, departures: proof_only(SpecMap.of(departed)) }
}

// Returns the time that a call at `now` takes effect at, which never goes backward.
internal fn ExpiringMap.time(self, now: Moment) -> Moment {
  claim if @latest is some(latest) and latest > now { result == latest } else { result == now }

  max(now, @latest else now)
}

fn ExpiringMap.advance(edit self, now: Moment) {
  claim identical(self, ExpiringMap { ..old self, latest: old @time(now) })
  claim @has_the_ends_of(old self)

  proof entries.all_stay_lapsed(@entries, @entries, @latest else now, @time(now))
  @latest = @time(now)
}

fn ExpiringMap.live_id(self, key: K, now: Moment) -> Id? {
  claim result == @found(key, now)

  id = try @ids.get(key)

  // While no sweep is due, every entry is live.
  proof lives_until_due(self, id, now)
  if not @is_due(now) { return id }

  var walk = @walk_if_needed(now)
  if @is_live(id, now, edit walk) { id } else { none }
}

// The entries that a call has visited on its way over some ancestors. It's none in a call that
// needn't walk, and can go by each entry's own timer.
type Walk = Set<Id>?

// Until a parent ends, only an entry's own timer can end it. A call that replaces an entry also has
// to rule out a circle, but only an entry with children can be an ancestor.
fn ExpiringMap.walk_if_needed(self, now: Moment, replaced: Id? = none) -> Walk {
  claim match result {
    some(visited) => visited.is_empty()
    none =>
      not @has_ended_parent(now) and not (replaced is some(id) and @dependents.has_children(id))
  }

  is_needed = @has_ended_parent(now) or (replaced is some(id) and @dependents.has_children(id))
  if is_needed { Set<Id>() } else { none }
}

// An entry is live while its own timer and those of all its ancestors are running. That's worked
// out on each call, so a touch or a removal has nothing to pass on to an entry's descendants.
fn ExpiringMap.is_live(self, id: Id, now: Moment, edit walk: Walk) -> Bool {
  proved require @can_go_by(walk, now)
  claim result == @entries.lives(id, @time(now)) and (walk is none) == (old walk is none)
  claim if result { @can_go_by(walk, now) }
  claim if result and walk is some(visited) and old walk is some(earlier) {
    every other: Id {
      visited.has(other) == (earlier.has(other) or @entries.rests_on(id, other))
    }
  }

  if edit walk is some(visited) { return @entries.add_if_live(id, @time(now), edit visited) }
  proof lives_by_its_timer(self, id, now)
  @entries.is_running(id, @time(now))
}

// Adds an entry in place of any live one under its key, and returns the value that it replaced.
fn ExpiringMap.store(edit self, take entry: Entry<K, V>, now: Moment) -> V? {
  proved require entry.timer.touched == @time(now)
  proved require every parent in entry.parents {
    @entries.by_id.has(parent) and @ids.get(entry.key) != parent
  }

  claim identical(result, (old self).get(old entry.key, now))
    and @has_stored(old self, old entry.key, now)
  claim identical(@entries.by_id.get(old @entries.next_id), some(old entry))

  replaced = @remove(entry.key, now)
  spec time = @time(now)
  spec before = @entries
  id = @entries.next_id
  prove not @dependents.has_children(id) by {
    if @dependents.has_children(id) { dependents.has_a_child(@dependents, id) }
  }

  @ids[entry.key] = id
  @dependents.link(entry.parents, id, @entries)
  @entries.add(entry)
  proof entries.all_stay_lapsed(before, @entries, time, time)
  replaced
}

// Returns the entries that a new one under `key` would depend on.
fn ExpiringMap.parents_for(self, key: K, depends_on: [K], now: Moment) -> List<Id>
    fails BadDependency<K> {
  claim if succeeds { @finds_each(depends_on, result, now) }
  claim fails == any parent_key in depends_on { @refuses(key, parent_key, now) }
  claim if fails problem { @refusal(key, depends_on, now) == problem }
  claim if succeeds {
    every parent in result { @entries.by_id.has(parent) and @ids.get(key) != parent }
  }

  // The parents share one walk, since they may have most of their ancestors in common.
  replaced = @ids.get(key)
  var parents = List<Id>(), walk = @walk_if_needed(now, replaced)
  for done, parent_key in depends_on {
    invariant every earlier in depends_on[..done] { not @refuses(key, earlier, now) }
    invariant @can_go_by(walk, now)
    invariant if replaced is some(id) {
      if walk is some(visited) { not visited.has(id) } else { not @dependents.has_children(id) }
    }

    parent = @ids.get(parent_key) else fail :absent(parent_key)
    if not @is_live(parent, now, edit walk) { fail :absent(parent_key) }

    if replaced is some(id) {
      proof entries.ancestors_live(@entries, parent, id, @time(now))
      proof ancestors_have_children(self, parent, id)
      if parent == id or (walk is some(visited) and visited.has(id)) { fail :circular(parent_key) }
    }

    prove not @refuses(key, parent_key, now)
    parents.push(parent)
  }

  parents
}

// Returns the earliest time at which an entry that's held lapses.
fn ExpiringMap.first_lapse(self) -> Moment? {
  orphaned_at = @dependents.first_orphaned_at()
  (end, _) = @entries.first_end() else return orphaned_at
  min(end, orphaned_at else end)
}

fn ExpiringMap.is_due(self, now: Moment) -> Bool { @first_lapse() is some(at) and at <= @time(now) }

// Returns true if the map holds an entry that depends on one that has ended.
fn ExpiringMap.has_ended_parent(self, now: Moment) -> Bool {
  claim result == any _, entry in @entries.by_id {
    any parent in entry.parents { not @entries.is_running(parent, @time(now)) }
  }

  prove every parent: Id {
    if @dependents.timer_end(parent) is not none {
      any _, entry in @entries.by_id { entry.parents.has(parent) }
    }
  } by {
    dependents.has_a_child(@dependents, parent)
  }

  prove if @dependents.first_orphan() is some(orphan) {
    @entries.by_id.get(orphan.id) is some(entry)
      and entry.parents.has(orphan.parent)
      and not @entries.is_running(orphan.parent, @time(now))
  }

  @dependents.has_ended_parent(@time(now))
}

// Takes out an entry that lapses first.
fn ExpiringMap.take_first(edit self, now: Moment) -> Lapsed<K, V> {
  proved require @is_due(now)
  claim @latest == (old self).time(result.at) and @handed_back.size == old @handed_back.size + 1
  claim @is_swept_from(old self) and @has_the_ends_of(old self)
  claim (old self).lasts_until(result.at)
  claim every held: V {
    (old @entries).count_of(held)
      == @entries.count_of(held) + if identical(result.value, held) { 1 } else { 0 }
  }

  claim (old self).is_reported_by(@handed_back[old @handed_back.size], result, old @time(now))

  (id, at, reason) = @first_to_lapse(now)

  // The map's time moves only as far as this lapse. If it moved to `now`, a sweep would change what
  // a call with an earlier time finds among the entries that are left.
  @advance(at)
  proof is_live_until_it_ends(self, id, at)
  Entry { key, value, .. } = @take_out(id, at)
  @handed_back = proof_only(@handed_back + [id])
  prove every other: Id, later: Moment {
    @entries.lives(other, @time(later)) == (old @entries).lives(other, @time(later))
  } by {
    entries.stays_lapsed(old @entries, old @entries, id, @time(at), @time(later))
    entries.dropping_lapsed_changes_nothing(old @entries, @entries, other, @time(later))
  }

  proof keeps_all_ends(old self, self)
  proof entries.counts_differ_at(old @entries, @entries, id, id)
  Lapsed { key, value, reason, at }
}

// Picks an entry that lapses first, and says when and why. Going in order of time means that each
// entry is reached by its earliest reason, however late the sweep is. On a tie, timers go first.
fn ExpiringMap.first_to_lapse(self, now: Moment) -> (Id, Moment, Reason<K>) {
  proved require @is_due(now)
  claim @entries.by_id.get(result.0) is some(entry) and result.1 <= @time(now) and match result.2 {
    :deadline => entry.timer.deadline == result.1
    :idle => entry.timer.idle is some(idle) and entry.timer.touched + idle == result.1
    :dependency(_) => any parent in entry.parents { not @entries.by_id.has(parent) }
  }

  claim @ends_at(result.0, result.1) and @lasts_until(result.1)
  claim @is_first_reason(@entries.by_id[result.0], result.2, result.1)

  prove every id: Id, time: Moment {
    if @entries.by_id.has(id) and @has_ended(id, time) {
      @first_lapse() is some(first) and first <= time
    }
  } by {
    if @entries.by_id.has(id) { none_ends_early(self, id, time) }
  }

  if @entries.first_end() is some((at, id)) and at == @first_lapse() {
    // The panic can't happen. It stands in for a guard that a user's release fails to prove.
    prove @entries.by_id.has(id)
    entry = @entries.by_id.get(id) else panic("only an entry that's held has a timer")
    return (id, at, if entry.timer.deadline == at { :deadline } else { :idle })
  }

  orphan = @dependents.first_orphan() else panic("something is due")
  (orphan.id, orphan.at, :dependency(orphan.parent_key))
}

// Takes an entry that ended at `at` out of the map and all of its indexes.
fn ExpiringMap.take_out(edit self, id: Id, at: Moment) -> Entry<K, V> {
  proved require @entries.by_id.has(id) and @latest is some(latest) and at <= latest
  claim identical(some(result), (old @entries).by_id.get(id)) and not @entries.by_id.has(id)
  claim @entries.differs_only_at(old @entries, id) and @entries.next_id == old @entries.next_id
  claim every key: K {
    @ids.get(key) == if (old @ids).get(key) == id { none } else { (old @ids).get(key) }
  }

  claim @latest == old @latest and @handed_back == old @handed_back
  claim identical(@departures, (old @departures).with_entry(id, Departure { key: result.key, at }))

  entry = @entries.remove(id)
  if @ids.get(entry.key) == id { @ids.swap_remove(entry.key) }
  @dependents.unlink(entry.parents, id)
  @dependents.orphan_children(id, entry.key, at)
  @departures = proof_only(@departures.with_entry(id, Departure { key: entry.key, at }))
  proof entries.all_stay_lapsed(old @entries, @entries, @latest else at, @latest else at)
  entry
}

// The claims above are written in terms of these definitions, which are never compiled.

// Whether `contents` are what a snapshot of this map should hold.
internal spec fn ExpiringMap.holds(self, contents: Contents<K, V>) -> Bool {
  @latest == contents.latest and every id: Id {
    identical(@entries.by_id.get(id), contents.held.get(id))
      and @dependents.records(id, contents.departed.get(id))
  }
}

// Whether this map is `original` with other ids in the same order, where `n` was `old_ids[n]`. It
// has the same time and entries, and knows the same of each parent that has left.
internal spec fn ExpiringMap.mirrors(self, original: ExpiringMap<K, V>, old_ids: [Id]) -> Bool {
  @latest == original.latest
    and @entries.next_id == old_ids.size
    and snapshots.is_ascending(old_ids)
    and (every id, _ in original.entries.by_id { old_ids.has(id) })
    and every n, id in old_ids {
      id < original.entries.next_id
        and snapshots.is_renumbered_entry(
          @entries.by_id.get(n),
          original.entries.by_id.get(id),
          old_ids,
        )
        and (@entries.by_id.has(n) or identical(@departures.get(n), original.departures.get(id)))
    }
}

// The entry that a lookup should find: the newest under its key, if that's live.
internal spec fn ExpiringMap.found(self, key: K, now: Moment) -> Id? {
  if @ids.get(key) is some(id) and @entries.lives(id, @time(now)) { some(id) } else { none }
}

// Whether a call can tell what's live from `walk`: it has visited only live entries, with all of
// their ancestors, or else no walk is needed.
spec fn ExpiringMap.can_go_by(self, walk: Walk, now: Moment) -> Bool {
  match walk {
    some(visited) => @entries.is_live_lineage(visited, @time(now))
    none => not @has_ended_parent(now)
  }
}

spec fn ExpiringMap.finds_each(self, keys: [K], ids: [Id], now: Moment) -> Bool {
  ids.size == keys.size and every i, key in keys { @found(key, now) == ids[i] }
}

// Whether a new entry under `key` can't depend on `parent_key`.
internal spec fn ExpiringMap.refuses(self, key: K, parent_key: K, now: Moment) -> Bool {
  parent = @found(parent_key, now) else return true
  @found(key, now) is some(replaced) and @entries.rests_on(parent, replaced)
}

// A refusal names the first key in `depends_on` that's at fault.
internal spec fn ExpiringMap.refusal(
  self,
  key: K,
  depends_on: [K],
  now: Moment,
) -> BadDependency<K>? {
  at_fault = depends_on[try depends_on.find_where(parent_key => @refuses(key, parent_key, now))]
  if @found(at_fault, now) is none { :absent(at_fault) } else { :circular(at_fault) }
}

// Whether the entry `id` has ended by `time`, which may be in the past: it has reached one of its
// own limits, or has left the map, or something that it depends on has ended.
spec fn ExpiringMap.has_ended(self, id: Id, time: Moment) -> Bool {
  decreases id

  entry = @entries.by_id.get(id)
    else return @departures.get(id) is some(departure) and departure.at <= time
  not entry.timer.allows(time)
    or any parent in entry.parents { parent < id and @has_ended(parent, time) }
}

// Whether `at` is the first moment by which the entry `id` has ended.
spec fn ExpiringMap.ends_at(self, id: Id, at: Moment) -> Bool {
  @has_ended(id, at) and every earlier: Moment { earlier >= at or not @has_ended(id, earlier) }
}

// Whether no entry that's held ends before `at`.
spec fn ExpiringMap.lasts_until(self, at: Moment) -> Bool {
  every id: Id, earlier: Moment {
    if @entries.by_id.has(id) and earlier < at { not @has_ended(id, earlier) }
  }
}

spec fn ExpiringMap.key_of(self, id: Id) -> K? {
  if @entries.by_id.get(id) is some(entry) { some(entry.key) } else { @departures.get(id)?.key }
}

// Whether `reason` is the first of those that ended `entry` at `at`.
spec fn ExpiringMap.is_first_reason(
  self,
  entry: Entry<K, V>,
  reason: Reason<K>,
  at: Moment,
) -> Bool {
  match reason {
    :deadline => entry.timer.deadline == at
    :idle => entry.timer.idle is some(idle)
      and entry.timer.touched + idle == at
      and entry.timer.deadline != at
    :dependency(key) => entry.timer.allows(at)
      and any parent in entry.parents { @key_of(parent) == key and @has_ended(parent, at) }
  }
}

// Whether `lapsed` is a true report of the entry `id`, which isn't live at `now`.
spec fn ExpiringMap.is_reported_by(self, id: Id, lapsed: Lapsed<K, V>, now: Moment) -> Bool {
  @entries.by_id.get(id) is some(entry)
    and not @entries.lives(id, now)
    and lapsed.key == entry.key
    and identical(lapsed.value, entry.value)
    and lapsed.at <= now
    and @ends_at(id, lapsed.at)
    and @is_first_reason(entry, lapsed.reason, lapsed.at)
    and if lapsed.reason is :dependency(_) {
      any parent in entry.parents { not @entries.lives(parent, now) }
    }
}

// Whether each entry, held or not, has the same key and the same end as in `before`.
spec fn ExpiringMap.has_the_ends_of(self, before: ExpiringMap<K, V>) -> Bool {
  (every id: Id { @key_of(id) == before.key_of(id) })
    and every id: Id, time: Moment { @has_ended(id, time) == before.has_ended(id, time) }
}

// Whether the map's time is that of `before`, moved on no further than the last of `lapsed`.
spec fn ExpiringMap.has_the_time_of(
  self,
  before: ExpiringMap<K, V>,
  lapsed: [Lapsed<K, V>],
) -> Bool {
  @latest == if lapsed.last() is some(last) { some(before.time(last.at)) } else { before.latest }
}

// Whether this is `before` without the entries that have been handed back since, and no lookup from
// the map's time on could tell the difference.
spec fn ExpiringMap.is_swept_from(self, before: ExpiringMap<K, V>) -> Bool {
  before.handed_back.is_prefix_of(@handed_back)
    and @entries.next_id == before.entries.next_id
    and (every id: Id {
      @handed_back.has(id) or identical(@entries.by_id.get(id), before.entries.by_id.get(id))
    })
    and (every key: K {
      @ids.get(key)
        == if before.ids.get(key) is some(id) and @entries.by_id.has(id) { some(id) } else { none }
    })
    and every id: Id, later: Moment {
      @entries.lives(id, @time(later)) == before.entries.lives(id, @time(later))
    }
}

// Whether this is `before` at the time `now`, without the live entry under `key` if it had one. All
// of its other entries are kept as they were, lapsed or not.
spec fn ExpiringMap.keeps_the_rest_of(
  self,
  before: ExpiringMap<K, V>,
  key: K,
  now: Moment,
) -> Bool {
  @latest == before.time(now)
    and @handed_back == before.handed_back
    and identical(@departures, match before.found(key, now) {
      some(id) => before.departures.with_entry(id, Departure { key, at: before.time(now) })
      none => before.departures
    })
    and (every other: K { other == key or @ids.get(other) == before.ids.get(other) })
    and every id: Id {
      if before.found(key, now) == id {
        not @entries.by_id.has(id)
      } else {
        id == before.entries.next_id
          or identical(@entries.by_id.get(id), before.entries.by_id.get(id))
      }
    }
}

// Whether this is `before` at the time `now`, without the live entries under `keys`, which all
// ended then. All of its other entries are kept as they were, lapsed or not.
spec fn ExpiringMap.has_removed(self, before: ExpiringMap<K, V>, keys: [K], now: Moment) -> Bool {
  @latest == before.time(now)
    and @handed_back == before.handed_back
    and @entries.next_id == before.entries.next_id
    and (every key: K {
      @ids.get(key) == if keys.has(key) { none } else { before.ids.get(key) }
    })
    and every id: Id {
      if before.entries.by_id.get(id) is some(entry)
          and before.found(entry.key, now) == id
          and keys.has(entry.key) {
        not @entries.by_id.has(id)
          and identical(
            @departures.get(id),
            some(Departure { key: entry.key, at: before.time(now) }),
          )
      } else {
        identical(@entries.by_id.get(id), before.entries.by_id.get(id))
          and identical(@departures.get(id), before.departures.get(id))
      }
    }
}

// Whether this is `before` with a new entry in place of any live one under `key`.
spec fn ExpiringMap.has_stored(self, before: ExpiringMap<K, V>, key: K, now: Moment) -> Bool {
  @keeps_the_rest_of(before, key, now)
    and @ids.get(key) == before.entries.next_id
    and @entries.next_id == before.entries.next_id + 1
}
