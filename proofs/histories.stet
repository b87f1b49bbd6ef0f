// Makes the calls of a history on one map, and shows that none of them revives an entry.

part of proved

// Whether `after` kept the limits of each entry in `before`, and revived none.
spec fn is_later_state(after: Subject, before: Subject) -> Bool {
  after.entries.next_id >= before.entries.next_id
    and before.latest is some(then)
    and after.latest is some(now)
    and now >= then
    and every id, entry in after.entries.by_id {
      id >= before.entries.next_id
        or (before.entries.by_id.get(id) is some(earlier)
          and entry.key == earlier.key
          and entry.parents == earlier.parents
          and entry.timer.deadline == earlier.timer.deadline
          and (entry.timer == earlier.timer or before.entries.lives(id, then)))
    }
}

// Whether a key leads to the same entry as before, or to none if that one has been taken out.
spec fn keeps_key(after: Subject, before: Subject, key: Text) -> Bool {
  after.ids.get(key)
    == if before.ids.get(key) is some(id) and after.entries.by_id.has(id) { some(id) } else { none }
}

fn make_calls(edit map: Subject, steps: [Step]) {
  proved require map.latest is not none
  claim is_later_state(map, old map)
  claim every key: Text {
    keeps_key(map, old map, key) or any step in steps { step.call.puts(key) }
  }

  for done, step in steps {
    // This is what the laws on deadlines, dependencies and revival rest on.
    invariant is_later_state(map, old map)
    invariant every key: Text {
      keeps_key(map, old map, key) or any earlier in steps[..done] { earlier.call.puts(key) }
    }

    proof history_keeps_entries_lapsed(map, old map)
    make_call(edit map, step.call, step.now)
  }
}

fn make_call(edit map: Subject, call: Call, now: Moment) {
  claim map.entries.follows((old map).entries, (old map).time(now))
    and map.entries.next_id >= old map.entries.next_id
  claim if old map.latest is some(then) { map.latest is some(latest) and latest >= then }
  claim every id, entry in map.entries.by_id {
    if (old map).entries.by_id.get(id) is some(earlier) {
      entry.key == earlier.key and entry.timer.deadline == earlier.timer.deadline
    }
  }

  claim every key: Text { keeps_key(map, old map, key) or call.puts(key) }

  match call {
    :put(put) => map.put(put.key, put.value, now, put.deadline, put.idle)
    :put_dependent(put, depends_on) => _ = map.put_dependent(
      put.key, put.value, now, depends_on, put.deadline, put.idle,
    ) catch _ {
      none
    }
    :set_value(key, value) => _ = set_value(edit map, key, value, now)
    :touch(key) => _ = map.touch(key, now)
    :remove(key) => map.remove(key, now)
    :clear => map.clear(now)
    :sweep(limit) => _ = map.sweep(now, limit)
  }
}

proof fn history_keeps_entries_lapsed(after: Subject, before: Subject) {
  require is_later_state(after, before)
  claim every id: Id, time: Moment {
    if id < before.entries.next_id and after.entries.lives(id, after.time(time)) {
      before.latest is some(then) and before.entries.lives(id, then)
    }
  } by {
    if id < before.entries.next_id and before.latest is some(then) {
      entries.stays_lapsed(before.entries, after.entries, id, then, after.time(time))
    }
  }
}

proof fn live_after_a_call_was_live_before(before: Subject, after: Subject, now: Moment) {
  require after.entries.follows(before.entries, now)
  claim every id, _ in before.entries.by_id {
    if after.entries.lives(id, now) { before.entries.lives(id, now) }
  } by {
    entries.stays_lapsed(before.entries, after.entries, id, now, now)
  }
}

// The parents of a live entry are found under their own keys.
proof fn finds_parents(map: Subject, id: Id) {
  claim every later: Moment {
    if map.entries.lives(id, map.time(later)) {
      every parent in map.entries.by_id[id].parents {
        map.entries.by_id.get(parent) is some(entry) and map.found(entry.key, later) == parent
      }
    }
  } by {
    entries.all_stay_lapsed(map.entries, map.entries, map.latest else later, map.time(later))
  }
}

// Edits a live entry's value through `get`, and returns what it was.
fn set_value(edit map: Subject, key: Text, value: Int, now: Moment) -> Int? {
  edit held = map.get(key, now) else return none
  replace(edit held, value)
}

type Outcome = stored(Int?) | refused(BadDependency<Text>)

fn try_put(edit map: Subject, put: Put, depends_on: [Text], now: Moment) -> Outcome {
  replaced = map.put_dependent(
    put.key, put.value, now, depends_on, put.deadline, put.idle,
  ) catch problem {
    return :refused(problem)
  }

  :stored(replaced)
}
