// Makes each call on two maps, of which only one is ever swept, and compares the results.

part of proved

// Whether, to a call at `since` or later, `swept` is `full` without some of its lapsed entries.
spec fn agree(swept: Subject, full: Subject, since: Moment) -> Bool {
  swept.time(since) == full.time(since)
    and swept.entries.next_id == full.entries.next_id
    and swept.entries.lacks_only_lapsed(full.entries, full.time(since))
    and every key: Text { keeps_key(swept, full, key) }
}

proof fn still_agree(swept: Subject, full: Subject, since: Moment, now: Moment) {
  require agree(swept, full, since) and since <= now
  claim agree(swept, full, now)

  prove every id, _ in full.entries.by_id {
    if full.entries.lives(id, full.time(now)) { full.entries.lives(id, full.time(since)) }
  } by {
    entries.stays_lapsed(full.entries, full.entries, id, full.time(since), full.time(now))
  }
}

proof fn look_alike(swept: Subject, full: Subject, now: Moment) {
  spec time = full.time(now)

  require agree(swept, full, now)

  claim every id: Id {
    swept.entries.lives(id, time) == full.entries.lives(id, time)
  }

  claim every key: Text { swept.found(key, now) == full.found(key, now) }
  claim every key: Text, parent: Text {
    swept.refuses(key, parent, now) == full.refuses(key, parent, now)
  }

  prove every id: Id {
    swept.entries.lives(id, time) == full.entries.lives(id, time) and every other: Id {
      if full.entries.lives(id, time) {
        swept.entries.rests_on(id, other) == full.entries.rests_on(id, other)
      }
    }
  } by {
    entries.dropping_lapsed_changes_nothing(full.entries, swept.entries, id, time)
  }
}

proof fn list_alike(swept: Subject, full: Subject, bound: Id, now: Moment) {
  require agree(swept, full, now)
  claim swept.entries.live_keys_below(bound, swept.time(now))
    == full.entries.live_keys_below(bound, full.time(now))
  decreases bound

  look_alike(swept, full, now)
  if bound > 0 { list_alike(swept, full, bound - 1, now) }
}

// Returns true if each kind of lookup has the same result in both maps.
fn look_up_both(swept: Subject, full: Subject, key: Text, now: Moment) -> Bool {
  proved require agree(swept, full, now)
  claim result

  proof look_alike(swept, full, now)
  proof list_alike(swept, full, full.entries.next_id, now)
  swept.get(key, now) == full.get(key, now)
    and swept.has(key, now) == full.has(key, now)
    and swept.keys(now) == full.keys(now)
}

// Returns true if the call has the same result in both maps. A sweep moves `since` up to the lapse
// of the last entry that it hands back.
fn call_both(
  edit swept: Subject,
  edit full: Subject,
  edit since: Moment,
  call: Call,
  now: Moment,
) -> Bool {
  proved require agree(swept, full, since) and since <= now
  claim result and agree(swept, full, since)
  claim old since <= since <= (old swept).time(now) and swept.time(now) == (old swept).time(now)

  match call {
    :put(put) => put_both(edit swept, edit full, since, put, now)
    :put_dependent(put, depends_on) =>
      put_dependent_both(edit swept, edit full, since, put, depends_on, now)
    :set_value(key, value) => set_value_both(edit swept, edit full, since, key, value, now)
    :touch(key) => touch_both(edit swept, edit full, since, key, now)
    :remove(key) => remove_both(edit swept, edit full, since, key, now)
    :clear => clear_both(edit swept, edit full, since, now)
    :sweep(limit) => {
      sweep_one(edit swept, full, edit since, limit, now)
      true
    }
  }
}

fn sweep_one(edit swept: Subject, full: Subject, edit since: Moment, limit: Size, now: Moment) {
  proved require agree(swept, full, since) and since <= now
  claim agree(swept, full, since)
  claim old since <= since <= (old swept).time(now) and swept.time(now) == (old swept).time(now)

  if swept.sweep(now, limit).lapsed.last() is some(last) { since = max(since, last.at) }
  proof still_agree(old swept, full, old since, since)
  proof look_alike(old swept, full, since)
}

fn put_both(edit swept: Subject, edit full: Subject, since: Moment, put: Put, now: Moment) -> Bool {
  proved require agree(swept, full, since) and since <= now
  claim result and agree(swept, full, since) and swept.time(now) == (old swept).time(now)

  proof still_agree(swept, full, since, now)
  proof look_alike(swept, full, now)
  is_same = swept.put(put.key, put.value, now, put.deadline, put.idle)
    == full.put(put.key, put.value, now, put.deadline, put.idle)
  proof none_revived(old full, full, full.time(since))
  is_same
}

fn put_dependent_both(
  edit swept: Subject,
  edit full: Subject,
  since: Moment,
  put: Put,
  depends_on: [Text],
  now: Moment,
) -> Bool {
  proved require agree(swept, full, since) and since <= now
  claim result and agree(swept, full, since) and swept.time(now) == (old swept).time(now)

  proof still_agree(swept, full, since, now)
  proof look_alike(swept, full, now)
  is_same = try_put(edit swept, put, depends_on, now) == try_put(edit full, put, depends_on, now)
  proof none_revived(old full, full, full.time(since))
  is_same
}

fn set_value_both(
  edit swept: Subject,
  edit full: Subject,
  since: Moment,
  key: Text,
  value: Int,
  now: Moment,
) -> Bool {
  proved require agree(swept, full, since) and since <= now
  claim result and agree(swept, full, since) and swept.time(now) == (old swept).time(now)

  proof still_agree(swept, full, since, now)
  proof look_alike(swept, full, now)
  is_same = set_value(edit swept, key, value, now) == set_value(edit full, key, value, now)
  proof none_revived(old full, full, full.time(since))
  is_same
}

fn touch_both(
  edit swept: Subject,
  edit full: Subject,
  since: Moment,
  key: Text,
  now: Moment,
) -> Bool {
  proved require agree(swept, full, since) and since <= now
  claim result and agree(swept, full, since) and swept.time(now) == (old swept).time(now)

  proof still_agree(swept, full, since, now)
  proof look_alike(swept, full, now)
  is_same = swept.touch(key, now) == full.touch(key, now)
  proof none_revived(old full, full, full.time(since))
  is_same
}

fn remove_both(
  edit swept: Subject,
  edit full: Subject,
  since: Moment,
  key: Text,
  now: Moment,
) -> Bool {
  proved require agree(swept, full, since) and since <= now
  claim result and agree(swept, full, since) and swept.time(now) == (old swept).time(now)

  proof still_agree(swept, full, since, now)
  proof look_alike(swept, full, now)
  is_same = swept.remove(key, now) == full.remove(key, now)
  proof none_revived(old full, full, full.time(since))
  is_same
}

fn clear_both(edit swept: Subject, edit full: Subject, since: Moment, now: Moment) -> Bool {
  proved require agree(swept, full, since) and since <= now
  claim result and agree(swept, full, since) and swept.time(now) == (old swept).time(now)

  proof still_agree(swept, full, since, now)
  proof look_alike(swept, full, now)
  proof list_alike(swept, full, full.entries.next_id, now)
  is_same = swept.clear(now) == full.clear(now)
  proof none_revived(old full, full, full.time(since))
  is_same
}
