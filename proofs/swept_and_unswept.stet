// Makes each call on two maps, of which only one is ever swept, and compares the results.

part of proved

// Whether, to a call at `since` or later, `swept` is `unswept` without some of its lapsed entries.
spec fn agree(swept: Subject, unswept: Subject, since: Moment) -> Bool {
  swept.time(since) == unswept.time(since)
    and swept.entries.next_id == unswept.entries.next_id
    and swept.entries.lacks_only_lapsed(unswept.entries, unswept.time(since))
    and every key: Text { keeps_key(swept, unswept, key) }
}

proof fn still_agree(swept: Subject, unswept: Subject, since: Moment, now: Moment) {
  require agree(swept, unswept, since) and since <= now
  claim agree(swept, unswept, now)

  prove every id, _ in unswept.entries.by_id {
    if unswept.entries.lives(id, unswept.time(now)) {
      unswept.entries.lives(id, unswept.time(since))
    }
  } by {
    entries.stays_lapsed(
      unswept.entries,
      unswept.entries,
      id,
      unswept.time(since),
      unswept.time(now),
    )
  }
}

proof fn look_alike(swept: Subject, unswept: Subject, now: Moment) {
  spec time = unswept.time(now)

  require agree(swept, unswept, now)

  claim every id: Id {
    swept.entries.lives(id, time) == unswept.entries.lives(id, time)
  }

  claim every key: Text { swept.found(key, now) == unswept.found(key, now) }
  claim every key: Text, parent: Text {
    swept.refuses(key, parent, now) == unswept.refuses(key, parent, now)
  }

  prove every id: Id {
    swept.entries.lives(id, time) == unswept.entries.lives(id, time) and every other: Id {
      if unswept.entries.lives(id, time) {
        swept.entries.rests_on(id, other) == unswept.entries.rests_on(id, other)
      }
    }
  } by {
    entries.dropping_lapsed_changes_nothing(unswept.entries, swept.entries, id, time)
  }
}

proof fn list_alike(swept: Subject, unswept: Subject, bound: Id, now: Moment) {
  require agree(swept, unswept, now)
  claim swept.entries.live_keys_below(bound, swept.time(now))
    == unswept.entries.live_keys_below(bound, unswept.time(now))
  decreases bound

  look_alike(swept, unswept, now)
  if bound > 0 { list_alike(swept, unswept, bound - 1, now) }
}

// Returns true if each kind of lookup has the same result in both maps.
fn look_up_swept_and_unswept(swept: Subject, unswept: Subject, key: Text, now: Moment) -> Bool {
  proved require agree(swept, unswept, now)
  claim result

  proof look_alike(swept, unswept, now)
  proof list_alike(swept, unswept, unswept.entries.next_id, now)
  swept.get(key, now) == unswept.get(key, now)
    and swept.has(key, now) == unswept.has(key, now)
    and swept.keys(now) == unswept.keys(now)
}

// Returns true if the call has the same result in both maps. A sweep moves `since` up to the lapse
// of the last entry that it hands back.
fn call_swept_and_unswept(
  edit swept: Subject,
  edit unswept: Subject,
  edit since: Moment,
  call: Call,
  now: Moment,
) -> Bool {
  proved require agree(swept, unswept, since) and since <= now
  claim result and agree(swept, unswept, since)
  claim old since <= since <= (old swept).time(now) and swept.time(now) == (old swept).time(now)

  match call {
    :put(put) => put_swept_and_unswept(edit swept, edit unswept, since, put, now)
    :put_dependent(put, depends_on) =>
      put_dependent_swept_and_unswept(edit swept, edit unswept, since, put, depends_on, now)
    :set_value(key, value) =>
      set_value_swept_and_unswept(edit swept, edit unswept, since, key, value, now)
    :touch(key) => touch_swept_and_unswept(edit swept, edit unswept, since, key, now)
    :remove(key) => remove_swept_and_unswept(edit swept, edit unswept, since, key, now)
    :clear => clear_swept_and_unswept(edit swept, edit unswept, since, now)
    :sweep(limit) => {
      sweep_one(edit swept, unswept, edit since, limit, now)
      true
    }
  }
}

fn sweep_one(edit swept: Subject, unswept: Subject, edit since: Moment, limit: Size, now: Moment) {
  proved require agree(swept, unswept, since) and since <= now
  claim agree(swept, unswept, since)
  claim old since <= since <= (old swept).time(now) and swept.time(now) == (old swept).time(now)

  if swept.sweep(now, limit).lapsed.last() is some(last) { since = max(since, last.at) }
  proof still_agree(old swept, unswept, old since, since)
  proof look_alike(old swept, unswept, since)
}

fn put_swept_and_unswept(
  edit swept: Subject,
  edit unswept: Subject,
  since: Moment,
  put: Put,
  now: Moment,
) -> Bool {
  proved require agree(swept, unswept, since) and since <= now
  claim result and agree(swept, unswept, since) and swept.time(now) == (old swept).time(now)

  proof still_agree(swept, unswept, since, now)
  proof look_alike(swept, unswept, now)
  is_same = swept.put(put.key, put.value, now, put.deadline, put.idle)
    == unswept.put(put.key, put.value, now, put.deadline, put.idle)
  proof live_after_a_call_was_live_before(old unswept, unswept, unswept.time(since))
  is_same
}

fn put_dependent_swept_and_unswept(
  edit swept: Subject,
  edit unswept: Subject,
  since: Moment,
  put: Put,
  depends_on: [Text],
  now: Moment,
) -> Bool {
  proved require agree(swept, unswept, since) and since <= now
  claim result and agree(swept, unswept, since) and swept.time(now) == (old swept).time(now)

  proof still_agree(swept, unswept, since, now)
  proof look_alike(swept, unswept, now)
  is_same = try_put(edit swept, put, depends_on, now) == try_put(edit unswept, put, depends_on, now)
  proof live_after_a_call_was_live_before(old unswept, unswept, unswept.time(since))
  is_same
}

fn set_value_swept_and_unswept(
  edit swept: Subject,
  edit unswept: Subject,
  since: Moment,
  key: Text,
  value: Int,
  now: Moment,
) -> Bool {
  proved require agree(swept, unswept, since) and since <= now
  claim result and agree(swept, unswept, since) and swept.time(now) == (old swept).time(now)

  proof still_agree(swept, unswept, since, now)
  proof look_alike(swept, unswept, now)
  is_same = set_value(edit swept, key, value, now) == set_value(edit unswept, key, value, now)
  proof live_after_a_call_was_live_before(old unswept, unswept, unswept.time(since))
  is_same
}

fn touch_swept_and_unswept(
  edit swept: Subject,
  edit unswept: Subject,
  since: Moment,
  key: Text,
  now: Moment,
) -> Bool {
  proved require agree(swept, unswept, since) and since <= now
  claim result and agree(swept, unswept, since) and swept.time(now) == (old swept).time(now)

  proof still_agree(swept, unswept, since, now)
  proof look_alike(swept, unswept, now)
  is_same = swept.touch(key, now) == unswept.touch(key, now)
  proof live_after_a_call_was_live_before(old unswept, unswept, unswept.time(since))
  is_same
}

fn remove_swept_and_unswept(
  edit swept: Subject,
  edit unswept: Subject,
  since: Moment,
  key: Text,
  now: Moment,
) -> Bool {
  proved require agree(swept, unswept, since) and since <= now
  claim result and agree(swept, unswept, since) and swept.time(now) == (old swept).time(now)

  proof still_agree(swept, unswept, since, now)
  proof look_alike(swept, unswept, now)
  is_same = swept.remove(key, now) == unswept.remove(key, now)
  proof live_after_a_call_was_live_before(old unswept, unswept, unswept.time(since))
  is_same
}

fn clear_swept_and_unswept(
  edit swept: Subject,
  edit unswept: Subject,
  since: Moment,
  now: Moment,
) -> Bool {
  proved require agree(swept, unswept, since) and since <= now
  claim result and agree(swept, unswept, since) and swept.time(now) == (old swept).time(now)

  proof still_agree(swept, unswept, since, now)
  proof look_alike(swept, unswept, now)
  proof list_alike(swept, unswept, unswept.entries.next_id, now)
  is_same = swept.clear(now) == unswept.clear(now)
  proof live_after_a_call_was_live_before(old unswept, unswept, unswept.time(since))
  is_same
}
