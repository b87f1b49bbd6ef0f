// Laws about whole histories of calls: what no history can do, where each value goes, that sweeps
// change no result, and what a restart keeps. The functions and lemmas that they use are in
// proofs/. This file is only here for its proofs, and the package's users can't import it.

part proofs/histories, proofs/ledger, proofs/restored_and_original, proofs/swept_and_unswept

import bytes { Anywhere, Bytes }
import sorted
import ./expiring { BadDependency, BadSnapshot, ExpiringMap, Unsavable }
import ./internal/entries { Id }
import ./internal/snapshots { Contents }

type Subject = ExpiringMap<Text, Int>

pub data Put { key: Text, value: Int, deadline: Moment?, idle: Duration? }

pub type Call =
  | put(Put)
  | put_dependent(Put, List<Text>)
  | set_value(Text, Int)
  | touch(Text)
  | remove(Text)
  | clear
  | sweep(Size)

// The times of a history needn't be in order.
pub data Step { call: Call, now: Moment }

spec fn Call.puts(self, key: Text) -> Bool {
  (self is :put(put) and put.key == key) or (self is :put_dependent(put, _) and put.key == key)
}

// Touching never carries an entry past its deadline, and nor does anything but a new put.
pub fn never_outlives_its_deadline(
  edit map: Subject,
  put: Put,
  depends_on: [Text],
  now: Moment,
  steps: [Step],
) {
  spec stored = old map.entries.next_id
  claim every later: Moment {
    if succeeds and put.deadline is some(deadline) and later >= deadline {
      map.found(put.key, later) != stored
    }
  }

  // The same as a caller sees it.
  claim if succeeds
      and put.deadline is some(deadline)
      and every step in steps { not step.call.puts(put.key) } {
    every later: Moment {
      if later >= deadline { not map.has(put.key, later) }
    }
  }

  if depends_on.is_empty() {
    map.put(put.key, put.value, now, put.deadline, put.idle)
  } else {
    map.put_dependent(put.key, put.value, now, depends_on, put.deadline, put.idle)
  }

  make_calls(edit map, steps)
}

// While an entry is found, so is each of the very entries that it was made to depend on. A new
// entry under one of their keys doesn't take their place.
pub fn never_outlives_a_dependency(
  edit map: Subject,
  put: Put,
  depends_on: [Text],
  now: Moment,
  steps: [Step],
) {
  spec stored = old map.entries.next_id
  claim every parent in depends_on {
    every later: Moment {
      if succeeds and map.found(put.key, later) == stored {
        map.found(parent, later) is some(id) and (old map).found(parent, now) == id
      }
    }
  }

  // The same as a caller sees it. Only a new put can make the entry's key lead to another one.
  claim every parent in depends_on {
    if succeeds and every step in steps { not step.call.puts(put.key) } {
      every later: Moment {
        if map.has(put.key, later) { map.has(parent, later) }
      }
    }
  }

  map.put_dependent(put.key, put.value, now, depends_on, put.deadline, put.idle)
  make_calls(edit map, steps)
  proof finds_parents(map, stored)
}

// What has lapsed by the map's time never comes back, even if what it depended on is put again.
// The touch here moves the map's time to `now`, which a lookup alone wouldn't do.
pub fn never_comes_back(edit map: Subject, key: Text, now: Moment, steps: [Step]) {
  claim every id: Id, later: Moment {
    if id < old map.entries.next_id and map.entries.lives(id, map.time(later)) {
      (old map).entries.lives(id, (old map).time(now))
    }
  }

  // The same as a caller sees it.
  claim if not (old map).has(key, now) and every step in steps { not step.call.puts(key) } {
    every later: Moment { not map.has(key, later) }
  }

  _ = map.touch(key, now)
  spec lapsed = map
  make_calls(edit map, steps)
  proof history_keeps_entries_lapsed(map, lapsed)
  proof live_after_a_call_was_live_before(old map, lapsed, (old map).time(now))
}

// After a clear, a lookup only ever finds an entry that was put since, whatever the times are.
pub fn nothing_outlives_a_clear(edit map: Subject, now: Moment, steps: [Step]) {
  claim every key: Text, later: Moment {
    if map.found(key, later) is some(id) {
      id >= old map.entries.next_id and any step in steps { step.call.puts(key) }
    }
  }

  // The same as a caller sees it.
  claim every key: Text, later: Moment {
    if map.has(key, later) {
      any step in steps { step.call.puts(key) }
    }
  }

  map.clear(now)
  spec cleared = map
  prove every id, entry in map.entries.by_id {
    map.found(entry.key, now) is none and not map.entries.lives(id, map.time(now))
  }

  make_calls(edit map, steps)
  proof history_keeps_entries_lapsed(map, cleared)
}

// A sweep at the time that the map asks for hands something back, so a loop of sweeps can't spin.
pub fn a_sweep_on_time_is_never_empty(edit map: Subject, now: Moment, limit: Size) -> Bool {
  claim if limit > 0 { result }

  next = map.next_sweep(now) else return true
  not map.sweep(next, limit).lapsed.is_empty()
}

// The values that a caller has stored, or that the map began with, and those that have come back.
pub data Ledger {
  stored: List<Int> = [],
  // From a removal, a clear or a replacement. An edit through `get` counts as one value replacing
  // another.
  returned: List<Int> = [],
  handed_back: List<Int> = [],
}

// How many more times `value` has been stored than it has come back.
spec fn Ledger.owed(self, value: Int) -> Int {
  @stored.count_of(value) - @returned.count_of(value) - @handed_back.count_of(value)
}

// After any history, a caller sweeps until the map stops asking for it, which it does, and then
// looks up all that's live. Each value that was stored has by then been returned or handed back, or
// else is live: just one of those, and just once. This returns the ledger and what the lookups
// found.
pub fn accounts_for_every_value(
  take map: Subject,
  steps: [Step],
  end: Moment,
  limit: Size,
) -> (Ledger, List<Int?>) {
  require limit > 0
  claim terminates
  claim every value: Int { result.0.owed(value) == result.1.count_of(some(value)) }

  var ledger = Ledger { stored: held_values(map) }
  for step in steps {
    // The map always holds just the values that haven't come back.
    invariant is_balanced(map, ledger)

    record_call(edit map, edit ledger, step.call, step.now)
  }

  while map.next_sweep(end) == end {
    // Sweeps keep that true.
    invariant is_balanced(map, ledger)

    spec left = map.entries.next_id - map.handed_back.size

    decreases left

    record_sweep(edit map, edit ledger, limit, end)
    proof pigeonhole_in_range(map.handed_back, id => id, 0, map.entries.next_id)
  }

  (ledger, live_values(map, end))
}

// A call, and how long after the one before it comes. So here the time never goes backward.
pub data TimedCall { wait: Duration, call: Call } where wait >= 0s

// Sweeping makes no difference. Two copies of any map get the same calls, but only one gets the
// sweeps, and every call and lookup has the same result in both.
pub fn sweeps_change_no_result(
  map: Subject,
  start: Moment,
  calls: [TimedCall],
  lookup: Text,
) -> Bool {
  claim result

  var swept = map, unswept = map, now = map.time(start)
  for timed in calls {
    // The two maps differ only in entries that have lapsed.
    invariant agree(swept, unswept, now) and swept.time(now) == now

    proof still_agree(swept, unswept, now, now + timed.wait)
    now += timed.wait
    var since = now
    if not call_swept_and_unswept(edit swept, edit unswept, edit since, timed.call, now) {
      return false
    }

    if not look_up_swept_and_unswept(swept, unswept, lookup, now) { return false }
  }

  true
}

// That's so even if the time goes backward, unless it goes back to before the lapse of an entry
// that has been handed back. No map could find that one again, so those calls are left out.
pub fn sweeps_change_no_result_if_time_goes_back(
  map: Subject,
  earliest: Moment,
  steps: [Step],
  lookup: Text,
) -> Bool {
  claim result

  var swept = map, unswept = map, since = earliest
  for step in steps {
    // They differ only in entries that had lapsed by `since`.
    invariant agree(swept, unswept, since)

    if step.now < since { continue }
    if not call_swept_and_unswept(edit swept, edit unswept, edit since, step.call, step.now) {
      return false
    }

    if step.now < since { continue }
    proof still_agree(swept, unswept, since, step.now)
    if not look_up_swept_and_unswept(swept, unswept, lookup, step.now) { return false }
  }

  true
}

// Restoring ends without a panic, whatever it's given. A map that it returns has every claim of its
// type, which is all that the other laws and claims ask of a map.
pub fn restoring_never_crashes(snapshot: [u8]) -> Subject fails BadSnapshot {
  // The exception is for a table of 2^48 entries, which no memory holds.
  claim never panics except [sorted.SortedMap.count_one_more]
  claim terminates

  Subject.restore(snapshot)
}

// If a save succeeds, its snapshot is restored, whatever the keys and values read back as.
pub fn what_is_saved_restores<K: Key + Copy + Owned + Bytes<Anywhere>, V: Owned + Bytes<Anywhere>>(
  map: ExpiringMap<K, V>,
) -> Bool {
  claim result

  snapshot = map.save() catch _ { return true }
  saved = snapshots.read_contents<K, V>(snapshot) catch _ { return false }
  prove if saved.latest is some(time) { saved.live_ones_are_newest(time) }
  proof expiring.saves_sound_contents(map, saved)
  _ = ExpiringMap<K, V>.restore(snapshot) catch _ { return false }
  true
}

// Whatever a map saves is restored, as a map that differs only in its ids. This also returns the id
// that each entry used to have.
pub fn restart(map: Subject) -> (Subject, List<Id>)? fails Unsavable<Text> {
  claim if succeeds {
    result is some((restored, old_ids)) and restored.mirrors(map, old_ids)
  }

  snapshot = map.save()
  saved = snapshots.read_contents<Text, Int>(snapshot) catch _ { return none }
  prove map.holds(saved)
  proof expiring.saves_sound_contents(map, saved)
  restored = Subject.restore(snapshot) catch _ { return none }
  (restored, saved.ids())
}

// A restart changes no answer. One map is restarted and the other isn't, and then each call and
// lookup of any history has the same result in both. Sweeps are left out, since they may choose
// differently among ties. They change no result, and the entries end alike (`mirrors_end_alike`).
pub fn a_restart_changes_no_answer(take original: Subject, steps: [Step], lookup: Text) -> Bool
    fails Unsavable<Text> {
  claim if succeeds { result }

  restarted = restart(original) else return false
  var restored = restarted.0, old_ids = restarted.1
  for step in steps {
    // The two maps go on differing only in their ids.
    invariant restored.mirrors(original, old_ids)

    if not look_up_restored_and_original(restored, original, old_ids, lookup, step.now) {
      return false
    }

    if not call_restored_and_original(
      edit restored,
      edit original,
      edit old_ids,
      step.call,
      step.now,
    ) {
      return false
    }
  }

  true
}

// A map that's saved after a clear, however long after, and then restored, has only keys that were
// put since.
pub fn a_restart_undoes_no_clear(take map: Subject, now: Moment, steps: [Step]) -> Subject?
    fails Unsavable<Text> {
  claim if succeeds {
    result is some(restored) and every key: Text, later: Moment {
      if restored.has(key, later) {
        any step in steps { step.call.puts(key) }
      }
    }
  }

  nothing_outlives_a_clear(edit map, now, steps)
  (restored, old_ids) = try restart(map)
  prove every key: Text, later: Moment {
    if restored.found(key, later) is not none { map.found(key, later) is not none }
  } by {
    expiring.mirrors_look_alike(restored, map, old_ids, later)
  }

  restored
}
