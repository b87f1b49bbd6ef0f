// Laws about whole histories of calls. This file is only here for its proofs, and the package's
// users can't import it.

part proofs/ledger, proofs/restart

import bytes { Anywhere, Bytes }
import sorted
import ./expiring { BadDependency, BadSnapshot, ExpiringMap, Unsavable }
import ./internal/entries { Id }
import ./internal/snapshots { Contents }

type Subject = ExpiringMap<Text, Int>

pub data Put { key: Text, value: Int, deadline: Moment?, idle: Duration? }

pub type Call =
  | put(Put)
  | put_dependent(Put, List<Text>)
  | set_value(Text, Int)
  | touch(Text)
  | remove(Text)
  | clear
  | sweep(Size)

// The times of a history needn't be in order.
pub data Step { call: Call, now: Moment }

spec fn Call.puts(self, key: Text) -> Bool {
  (self is :put(put) and put.key == key) or (self is :put_dependent(put, _) and put.key == key)
}

// Touching never carries an entry past its deadline, and nor does anything but a new put.
pub fn never_outlives_its_deadline(
  edit map: Subject,
  put: Put,
  depends_on: [Text],
  now: Moment,
  steps: [Step],
) {
  spec stored = old map.entries.next_id
  claim every later: Moment {
    if succeeds and put.deadline is some(deadline) and later >= deadline {
      map.found(put.key, later) != stored
    }
  }

  // The same as a caller sees it.
  claim if succeeds
      and put.deadline is some(deadline)
      and every step in steps { not step.call.puts(put.key) } {
    every later: Moment {
      if later >= deadline { not map.has(put.key, later) }
    }
  }

  if depends_on.is_empty() {
    map.put(put.key, put.value, now, put.deadline, put.idle)
  } else {
    map.put_dependent(put.key, put.value, now, depends_on, put.deadline, put.idle)
  }

  make_calls(edit map, steps)
}

// While an entry is found, so is each of the very entries that it was made to depend on. A new
// entry under one of their keys doesn't take their place.
pub fn never_outlives_a_dependency(
  edit map: Subject,
  put: Put,
  depends_on: [Text],
  now: Moment,
  steps: [Step],
) {
  spec stored = old map.entries.next_id
  claim every parent in depends_on {
    every later: Moment {
      if succeeds and map.found(put.key, later) == stored {
        map.found(parent, later) is some(id) and (old map).found(parent, now) == id
      }
    }
  }

  // The same as a caller sees it. Only a new put can make the entry's key lead to another one.
  claim every parent in depends_on {
    if succeeds and every step in steps { not step.call.puts(put.key) } {
      every later: Moment {
        if map.has(put.key, later) { map.has(parent, later) }
      }
    }
  }

  map.put_dependent(put.key, put.value, now, depends_on, put.deadline, put.idle)
  make_calls(edit map, steps)
  proof finds_parents(map, stored)
}

// What has lapsed by the map's time never comes back, even if what it depended on is put again.
// The touch here moves the map's time to `now`, which a lookup alone wouldn't do.
pub fn never_comes_back(edit map: Subject, key: Text, now: Moment, steps: [Step]) {
  claim every id: Id, later: Moment {
    if id < old map.entries.next_id and map.entries.lives(id, map.time(later)) {
      (old map).entries.lives(id, (old map).time(now))
    }
  }

  // The same as a caller sees it.
  claim if not (old map).has(key, now) and every step in steps { not step.call.puts(key) } {
    every later: Moment { not map.has(key, later) }
  }

  _ = map.touch(key, now)
  spec lapsed = map
  make_calls(edit map, steps)
  proof revives_nothing(map, lapsed)
  proof none_revived(old map, lapsed, (old map).time(now))
}

// After a clear, a lookup only ever finds an entry that was put since, whatever the times are.
pub fn nothing_outlives_a_clear(edit map: Subject, now: Moment, steps: [Step]) {
  claim every key: Text, later: Moment {
    if map.found(key, later) is some(id) {
      id >= old map.entries.next_id and any step in steps { step.call.puts(key) }
    }
  }

  // The same as a caller sees it.
  claim every key: Text, later: Moment {
    if map.has(key, later) {
      any step in steps { step.call.puts(key) }
    }
  }

  map.clear(now)
  spec cleared = map
  prove every id, entry in map.entries.by_id {
    map.found(entry.key, now) is none and not map.entries.lives(id, map.time(now))
  }

  make_calls(edit map, steps)
  proof revives_nothing(map, cleared)
}

// A sweep at the time that the map asks for hands something back, so a loop of sweeps can't spin.
pub fn a_sweep_on_time_is_never_empty(edit map: Subject, now: Moment, limit: Size) -> Bool {
  claim if limit > 0 { result }

  next = map.next_sweep(now) else return true
  not map.sweep(next, limit).lapsed.is_empty()
}

// Whether `after` kept the limits of each entry in `before`, and revived none.
spec fn is_later_state(after: Subject, before: Subject) -> Bool {
  after.entries.next_id >= before.entries.next_id
    and before.latest is some(then)
    and after.latest is some(now)
    and now >= then
    and every id, entry in after.entries.by_id {
      id >= before.entries.next_id
        or (before.entries.by_id.get(id) is some(earlier)
          and entry.key == earlier.key
          and entry.parents == earlier.parents
          and entry.timer.deadline == earlier.timer.deadline
          and (entry.timer == earlier.timer or before.entries.lives(id, then)))
    }
}

// Whether a key leads to the same entry as before, or to none if that one has been taken out.
spec fn keeps_key(after: Subject, before: Subject, key: Text) -> Bool {
  after.ids.get(key)
    == if before.ids.get(key) is some(id) and after.entries.by_id.has(id) { some(id) } else { none }
}

fn make_calls(edit map: Subject, steps: [Step]) {
  proved require map.latest is not none
  claim is_later_state(map, old map)
  claim every key: Text {
    keeps_key(map, old map, key) or any step in steps { step.call.puts(key) }
  }

  for done, step in steps {
    // This is what the laws on deadlines, dependencies and revival rest on.
    invariant is_later_state(map, old map)
    invariant every key: Text {
      keeps_key(map, old map, key) or any earlier in steps[..done] { earlier.call.puts(key) }
    }

    proof revives_nothing(map, old map)
    make_call(edit map, step.call, step.now)
  }
}

proof fn revives_nothing(after: Subject, before: Subject) {
  require is_later_state(after, before)
  claim every id: Id, time: Moment {
    if id < before.entries.next_id and after.entries.lives(id, after.time(time)) {
      before.latest is some(then) and before.entries.lives(id, then)
    }
  } by {
    if id < before.entries.next_id and before.latest is some(then) {
      entries.stays_lapsed(before.entries, after.entries, id, then, after.time(time))
    }
  }
}

// The parents of a live entry are found under their own keys.
proof fn finds_parents(map: Subject, id: Id) {
  claim every later: Moment {
    if map.entries.lives(id, map.time(later)) {
      every parent in map.entries.by_id[id].parents {
        map.entries.by_id.get(parent) is some(entry) and map.found(entry.key, later) == parent
      }
    }
  } by {
    entries.all_stay_lapsed(map.entries, map.entries, map.latest else later, map.time(later))
  }
}

fn make_call(edit map: Subject, call: Call, now: Moment) {
  claim map.entries.follows((old map).entries, (old map).time(now))
    and map.entries.next_id >= old map.entries.next_id
  claim if old map.latest is some(then) { map.latest is some(latest) and latest >= then }
  claim every id, entry in map.entries.by_id {
    if (old map).entries.by_id.get(id) is some(earlier) {
      entry.key == earlier.key and entry.timer.deadline == earlier.timer.deadline
    }
  }

  claim every key: Text { keeps_key(map, old map, key) or call.puts(key) }

  match call {
    :put(put) => map.put(put.key, put.value, now, put.deadline, put.idle)
    :put_dependent(put, depends_on) => _ = map.put_dependent(
      put.key, put.value, now, depends_on, put.deadline, put.idle,
    ) catch _ {
      none
    }
    :set_value(key, value) => _ = set_value(edit map, key, value, now)
    :touch(key) => _ = map.touch(key, now)
    :remove(key) => map.remove(key, now)
    :clear => map.clear(now)
    :sweep(limit) => _ = map.sweep(now, limit)
  }
}

// Edits a live entry's value through `get`, and returns what it was.
fn set_value(edit map: Subject, key: Text, value: Int, now: Moment) -> Int? {
  edit held = map.get(key, now) else return none
  replace(edit held, value)
}

// The values that a caller has stored, or that the map began with, and those that have come back.
pub data Ledger {
  stored: List<Int> = [],
  // From a removal, a clear or a replacement. An edit through `get` counts as one value replacing
  // another.
  returned: List<Int> = [],
  handed_back: List<Int> = [],
}

// How many more times `value` has been stored than it has come back.
spec fn Ledger.owed(self, value: Int) -> Int {
  @stored.count_of(value) - @returned.count_of(value) - @handed_back.count_of(value)
}

// After any history, a caller sweeps until the map stops asking for it, which it does, and then
// looks up all that's live. Each value that was stored has by then been returned or handed back, or
// else is live: just one of those, and just once. This returns the ledger and what the lookups
// found.
pub fn accounts_for_every_value(
  take map: Subject,
  steps: [Step],
  end: Moment,
  limit: Size,
) -> (Ledger, List<Int?>) {
  require limit > 0
  claim terminates
  claim every value: Int { result.0.owed(value) == result.1.count_of(some(value)) }

  var ledger = Ledger { stored: held_values(map) }
  for step in steps {
    // The map always holds just the values that haven't come back.
    invariant is_balanced(map, ledger)

    record_call(edit map, edit ledger, step.call, step.now)
  }

  while map.next_sweep(end) == end {
    // Sweeps keep that true.
    invariant is_balanced(map, ledger)

    spec left = map.entries.next_id - map.handed_back.size

    decreases left

    record_sweep(edit map, edit ledger, limit, end)
    proof pigeonhole_in_range(map.handed_back, id => id, 0, map.entries.next_id)
  }

  (ledger, live_values(map, end))
}

// A call, and how long after the one before it comes. So here the time never goes backward.
pub data TimedCall { wait: Duration, call: Call } where wait >= 0s

// Sweeping makes no difference. Two copies of any map get the same calls, but only one gets the
// sweeps, and every call and lookup has the same result in both.
pub fn sweeps_change_no_result(
  map: Subject,
  start: Moment,
  calls: [TimedCall],
  lookup: Text,
) -> Bool {
  claim result

  var swept = map, full = map, now = map.time(start)
  for timed in calls {
    // The two maps differ only in entries that have lapsed.
    invariant agree(swept, full, now) and swept.time(now) == now

    proof still_agree(swept, full, now, now + timed.wait)
    now += timed.wait
    var since = now
    if not call_both(edit swept, edit full, edit since, timed.call, now) { return false }
    if not look_up_both(swept, full, lookup, now) { return false }
  }

  true
}

// That's so even if the time goes backward, unless it goes back to before the lapse of an entry
// that has been handed back. No map could find that one again, so those calls are left out.
pub fn sweeps_change_no_result_if_time_goes_back(
  map: Subject,
  earliest: Moment,
  steps: [Step],
  lookup: Text,
) -> Bool {
  claim result

  var swept = map, full = map, since = earliest
  for step in steps {
    // They differ only in entries that had lapsed by `since`.
    invariant agree(swept, full, since)

    if step.now < since { continue }
    if not call_both(edit swept, edit full, edit since, step.call, step.now) { return false }
    if step.now < since { continue }
    proof still_agree(swept, full, since, step.now)
    if not look_up_both(swept, full, lookup, step.now) { return false }
  }

  true
}

// Whether, to a call at `since` or later, `swept` is `full` without some of its lapsed entries.
spec fn agree(swept: Subject, full: Subject, since: Moment) -> Bool {
  swept.time(since) == full.time(since)
    and swept.entries.next_id == full.entries.next_id
    and swept.entries.lacks_only_lapsed(full.entries, full.time(since))
    and every key: Text { keeps_key(swept, full, key) }
}

proof fn still_agree(swept: Subject, full: Subject, since: Moment, now: Moment) {
  require agree(swept, full, since) and since <= now
  claim agree(swept, full, now)

  prove every id, _ in full.entries.by_id {
    if full.entries.lives(id, full.time(now)) { full.entries.lives(id, full.time(since)) }
  } by {
    entries.stays_lapsed(full.entries, full.entries, id, full.time(since), full.time(now))
  }
}

proof fn look_alike(swept: Subject, full: Subject, now: Moment) {
  spec time = full.time(now)

  require agree(swept, full, now)

  claim every id: Id {
    swept.entries.lives(id, time) == full.entries.lives(id, time)
  }

  claim every key: Text { swept.found(key, now) == full.found(key, now) }
  claim every key: Text, parent: Text {
    swept.refuses(key, parent, now) == full.refuses(key, parent, now)
  }

  prove every id: Id {
    swept.entries.lives(id, time) == full.entries.lives(id, time) and every other: Id {
      if full.entries.lives(id, time) {
        swept.entries.rests_on(id, other) == full.entries.rests_on(id, other)
      }
    }
  } by {
    entries.dropping_lapsed_changes_nothing(full.entries, swept.entries, id, time)
  }
}

proof fn list_alike(swept: Subject, full: Subject, bound: Id, now: Moment) {
  require agree(swept, full, now)
  claim swept.entries.live_keys_below(bound, swept.time(now))
    == full.entries.live_keys_below(bound, full.time(now))
  decreases bound

  look_alike(swept, full, now)
  if bound > 0 { list_alike(swept, full, bound - 1, now) }
}

// Returns true if each kind of lookup has the same result in both maps.
fn look_up_both(swept: Subject, full: Subject, key: Text, now: Moment) -> Bool {
  proved require agree(swept, full, now)
  claim result

  proof look_alike(swept, full, now)
  proof list_alike(swept, full, full.entries.next_id, now)
  swept.get(key, now) == full.get(key, now)
    and swept.has(key, now) == full.has(key, now)
    and swept.keys(now) == full.keys(now)
}

// Returns true if the call has the same result in both maps. A sweep moves `since` up to the lapse
// of the last entry that it hands back.
fn call_both(
  edit swept: Subject,
  edit full: Subject,
  edit since: Moment,
  call: Call,
  now: Moment,
) -> Bool {
  proved require agree(swept, full, since) and since <= now
  claim result and agree(swept, full, since)
  claim old since <= since <= (old swept).time(now) and swept.time(now) == (old swept).time(now)

  match call {
    :put(put) => put_both(edit swept, edit full, since, put, now)
    :put_dependent(put, depends_on) =>
      put_dependent_both(edit swept, edit full, since, put, depends_on, now)
    :set_value(key, value) => set_value_both(edit swept, edit full, since, key, value, now)
    :touch(key) => touch_both(edit swept, edit full, since, key, now)
    :remove(key) => remove_both(edit swept, edit full, since, key, now)
    :clear => clear_both(edit swept, edit full, since, now)
    :sweep(limit) => {
      sweep_one(edit swept, full, edit since, limit, now)
      true
    }
  }
}

fn sweep_one(edit swept: Subject, full: Subject, edit since: Moment, limit: Size, now: Moment) {
  proved require agree(swept, full, since) and since <= now
  claim agree(swept, full, since)
  claim old since <= since <= (old swept).time(now) and swept.time(now) == (old swept).time(now)

  if swept.sweep(now, limit).lapsed.last() is some(last) { since = max(since, last.at) }
  proof still_agree(old swept, full, old since, since)
  proof look_alike(old swept, full, since)
}

proof fn none_revived(before: Subject, after: Subject, now: Moment) {
  require after.entries.follows(before.entries, now)
  claim every id, _ in before.entries.by_id {
    if after.entries.lives(id, now) { before.entries.lives(id, now) }
  } by {
    entries.stays_lapsed(before.entries, after.entries, id, now, now)
  }
}

fn put_both(edit swept: Subject, edit full: Subject, since: Moment, put: Put, now: Moment) -> Bool {
  proved require agree(swept, full, since) and since <= now
  claim result and agree(swept, full, since) and swept.time(now) == (old swept).time(now)

  proof still_agree(swept, full, since, now)
  proof look_alike(swept, full, now)
  is_same = swept.put(put.key, put.value, now, put.deadline, put.idle)
    == full.put(put.key, put.value, now, put.deadline, put.idle)
  proof none_revived(old full, full, full.time(since))
  is_same
}

fn put_dependent_both(
  edit swept: Subject,
  edit full: Subject,
  since: Moment,
  put: Put,
  depends_on: [Text],
  now: Moment,
) -> Bool {
  proved require agree(swept, full, since) and since <= now
  claim result and agree(swept, full, since) and swept.time(now) == (old swept).time(now)

  proof still_agree(swept, full, since, now)
  proof look_alike(swept, full, now)
  is_same = try_put(edit swept, put, depends_on, now) == try_put(edit full, put, depends_on, now)
  proof none_revived(old full, full, full.time(since))
  is_same
}

fn set_value_both(
  edit swept: Subject,
  edit full: Subject,
  since: Moment,
  key: Text,
  value: Int,
  now: Moment,
) -> Bool {
  proved require agree(swept, full, since) and since <= now
  claim result and agree(swept, full, since) and swept.time(now) == (old swept).time(now)

  proof still_agree(swept, full, since, now)
  proof look_alike(swept, full, now)
  is_same = set_value(edit swept, key, value, now) == set_value(edit full, key, value, now)
  proof none_revived(old full, full, full.time(since))
  is_same
}

fn touch_both(
  edit swept: Subject,
  edit full: Subject,
  since: Moment,
  key: Text,
  now: Moment,
) -> Bool {
  proved require agree(swept, full, since) and since <= now
  claim result and agree(swept, full, since) and swept.time(now) == (old swept).time(now)

  proof still_agree(swept, full, since, now)
  proof look_alike(swept, full, now)
  is_same = swept.touch(key, now) == full.touch(key, now)
  proof none_revived(old full, full, full.time(since))
  is_same
}

fn remove_both(
  edit swept: Subject,
  edit full: Subject,
  since: Moment,
  key: Text,
  now: Moment,
) -> Bool {
  proved require agree(swept, full, since) and since <= now
  claim result and agree(swept, full, since) and swept.time(now) == (old swept).time(now)

  proof still_agree(swept, full, since, now)
  proof look_alike(swept, full, now)
  is_same = swept.remove(key, now) == full.remove(key, now)
  proof none_revived(old full, full, full.time(since))
  is_same
}

fn clear_both(edit swept: Subject, edit full: Subject, since: Moment, now: Moment) -> Bool {
  proved require agree(swept, full, since) and since <= now
  claim result and agree(swept, full, since) and swept.time(now) == (old swept).time(now)

  proof still_agree(swept, full, since, now)
  proof look_alike(swept, full, now)
  proof list_alike(swept, full, full.entries.next_id, now)
  is_same = swept.clear(now) == full.clear(now)
  proof none_revived(old full, full, full.time(since))
  is_same
}

type Outcome = stored(Int?) | refused(BadDependency<Text>)

fn try_put(edit map: Subject, put: Put, depends_on: [Text], now: Moment) -> Outcome {
  replaced = map.put_dependent(
    put.key, put.value, now, depends_on, put.deadline, put.idle,
  ) catch problem {
    return :refused(problem)
  }

  :stored(replaced)
}
