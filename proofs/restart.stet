// Laws about saving a map and restoring it.

part of proved

// Restoring ends without a panic, whatever it's given. A map that it returns has every claim of its
// type, which is all that the other laws and claims ask of a map.
pub fn restoring_never_crashes(snapshot: [u8]) -> Subject fails BadSnapshot {
  // The exception is for a table of 2^48 entries, which no memory holds.
  claim never panics except [sorted.SortedMap.count_one_more]
  claim terminates

  Subject.restore(snapshot)
}

// If a save succeeds, its snapshot is restored, whatever the keys and values read back as.
pub fn what_is_saved_restores<K: Key + Copy + Owned + Bytes<Anywhere>, V: Owned + Bytes<Anywhere>>(
  map: ExpiringMap<K, V>,
) -> Bool {
  claim result

  snapshot = map.save() catch _ { return true }
  saved = snapshots.read_contents<K, V>(snapshot) catch _ { return false }
  prove if saved.latest is some(time) { saved.live_ones_are_newest(time) }
  proof expiring.saves_sound_contents(map, saved)
  _ = ExpiringMap<K, V>.restore(snapshot) catch _ { return false }
  true
}

// Whatever a map saves is restored, as a map that differs only in its ids. This also returns the id
// that each entry used to have.
pub fn restart(map: Subject) -> (Subject, List<Id>)? fails Unsavable<Text> {
  claim if succeeds {
    result is some((restored, old_ids)) and restored.mirrors(map, old_ids)
  }

  snapshot = map.save()
  saved = snapshots.read_contents<Text, Int>(snapshot) catch _ { return none }
  prove map.holds(saved)
  proof expiring.saves_sound_contents(map, saved)
  restored = Subject.restore(snapshot) catch _ { return none }
  (restored, saved.ids())
}

// A restart changes no answer. One map is restarted and the other isn't, and then each call and
// lookup of any history has the same result in both. Sweeps are left out, since they may choose
// differently among ties. They change no result, and the entries end alike (`mirrors_end_alike`).
pub fn a_restart_changes_no_answer(take original: Subject, steps: [Step], lookup: Text) -> Bool
    fails Unsavable<Text> {
  claim if succeeds { result }

  restarted = restart(original) else return false
  var restored = restarted.0, old_ids = restarted.1
  for step in steps {
    // The two maps go on differing only in their ids.
    invariant restored.mirrors(original, old_ids)

    if not look_up_twins(restored, original, old_ids, lookup, step.now) { return false }
    if not call_twins(edit restored, edit original, edit old_ids, step.call, step.now) {
      return false
    }
  }

  true
}

// A map that's saved after a clear, however long after, and then restored, has only keys that were
// put since.
pub fn a_restart_undoes_no_clear(take map: Subject, now: Moment, steps: [Step]) -> Subject?
    fails Unsavable<Text> {
  claim if succeeds {
    result is some(restored) and every key: Text, later: Moment {
      if restored.has(key, later) {
        any step in steps { step.call.puts(key) }
      }
    }
  }

  nothing_outlives_a_clear(edit map, now, steps)
  (restored, old_ids) = try restart(map)
  prove every key: Text, later: Moment {
    if restored.found(key, later) is not none { map.found(key, later) is not none }
  } by {
    expiring.mirrors_look_alike(restored, map, old_ids, later)
  }

  restored
}

fn look_up_twins(
  restored: Subject,
  original: Subject,
  old_ids: [Id],
  key: Text,
  now: Moment,
) -> Bool {
  proved require restored.mirrors(original, old_ids)
  claim result

  next = restored.next_sweep(now)
  original_next = original.next_sweep(now)
  proof expiring.mirrors_look_alike(restored, original, old_ids, now)
  proof expiring.mirrors_look_alike(restored, original, old_ids, next else now)
  proof expiring.mirrors_look_alike(restored, original, old_ids, original_next else now)
  proof expiring.mirrors_list_alike(restored, original, old_ids, old_ids.size, restored.time(now))
  next == original_next
    and restored.get(key, now) == original.get(key, now)
    and restored.has(key, now) == original.has(key, now)
    and restored.keys(now) == original.keys(now)
}

fn call_twins(
  edit restored: Subject,
  edit original: Subject,
  edit old_ids: List<Id>,
  call: Call,
  now: Moment,
) -> Bool {
  proved require restored.mirrors(original, old_ids)
  claim result and restored.mirrors(original, old_ids)

  match call {
    :put(put) => put_twins(edit restored, edit original, edit old_ids, put, now)
    :put_dependent(put, depends_on) =>
      put_dependent_twins(edit restored, edit original, edit old_ids, put, depends_on, now)
    :set_value(key, value) =>
      set_value_twins(edit restored, edit original, old_ids, key, value, now)
    :touch(key) => touch_twins(edit restored, edit original, old_ids, key, now)
    :remove(key) => remove_twins(edit restored, edit original, old_ids, key, now)
    :clear => clear_twins(edit restored, edit original, old_ids, now)
    :sweep(_) => true
  }
}

fn put_twins(
  edit restored: Subject,
  edit original: Subject,
  edit old_ids: List<Id>,
  put: Put,
  now: Moment,
) -> Bool {
  proved require restored.mirrors(original, old_ids)
  claim result and restored.mirrors(original, old_ids)

  proof expiring.mirrors_look_alike(restored, original, old_ids, now)
  if restored.get(put.key, now) != original.get(put.key, now) { return false }
  id = original.entries.next_id
  is_same = restored.put(put.key, put.value, now, put.deadline, put.idle)
    == original.put(put.key, put.value, now, put.deadline, put.idle)
  proof expiring.mirrors_store_alike(
    old restored,
    old original,
    restored,
    original,
    old_ids,
    put.key,
    now,
  )
  old_ids.push(id)
  is_same
}

fn put_dependent_twins(
  edit restored: Subject,
  edit original: Subject,
  edit old_ids: List<Id>,
  put: Put,
  depends_on: [Text],
  now: Moment,
) -> Bool {
  proved require restored.mirrors(original, old_ids)
  claim result and restored.mirrors(original, old_ids)

  proof expiring.mirrors_look_alike(restored, original, old_ids, now)
  id = original.entries.next_id
  outcome = try_put(edit original, put, depends_on, now)
  is_same = try_put(edit restored, put, depends_on, now) == outcome
  if outcome is :stored(_) {
    proof expiring.mirrors_store_alike(
      old restored,
      old original,
      restored,
      original,
      old_ids,
      put.key,
      now,
    )
    old_ids.push(id)
  }

  is_same
}

fn set_value_twins(
  edit restored: Subject,
  edit original: Subject,
  old_ids: [Id],
  key: Text,
  value: Int,
  now: Moment,
) -> Bool {
  proved require restored.mirrors(original, old_ids)
  claim result and restored.mirrors(original, old_ids)

  proof expiring.mirrors_look_alike(restored, original, old_ids, now)
  set_value(edit restored, key, value, now) == set_value(edit original, key, value, now)
}

fn touch_twins(
  edit restored: Subject,
  edit original: Subject,
  old_ids: [Id],
  key: Text,
  now: Moment,
) -> Bool {
  proved require restored.mirrors(original, old_ids)
  claim result and restored.mirrors(original, old_ids)

  proof expiring.mirrors_look_alike(restored, original, old_ids, now)
  restored.touch(key, now) == original.touch(key, now)
}

fn remove_twins(
  edit restored: Subject,
  edit original: Subject,
  old_ids: [Id],
  key: Text,
  now: Moment,
) -> Bool {
  proved require restored.mirrors(original, old_ids)
  claim result and restored.mirrors(original, old_ids)

  proof expiring.mirrors_look_alike(restored, original, old_ids, now)
  restored.remove(key, now) == original.remove(key, now)
}

fn clear_twins(edit restored: Subject, edit original: Subject, old_ids: [Id], now: Moment) -> Bool {
  proved require restored.mirrors(original, old_ids)
  claim result and restored.mirrors(original, old_ids)

  proof expiring.mirrors_look_alike(restored, original, old_ids, now)
  proof expiring.mirrors_list_alike(restored, original, old_ids, old_ids.size, restored.time(now))
  restored.clear(now) == original.clear(now)
}
