// The calls that `accounts_for_every_value` makes, each of which keeps its ledger balanced.

part of proved

// Whether the map holds just the values that it owes.
spec fn is_balanced(map: Subject, ledger: Ledger) -> Bool {
  every value: Int { ledger.owed(value) == map.entries.count_of(value) }
}

// Returns the value of each entry, whether it's live or not.
fn held_values(map: Subject) -> List<Int> {
  claim every value: Int { result.count_of(value) == map.entries.count_of(value) }

  var values = List<Int>()
  for id in 0..map.entries.next_id {
    if map.entries.by_id.get(id) is some(entry) { values.push(entry.value) }
  }

  values
}

fn record_call(edit map: Subject, edit ledger: Ledger, call: Call, now: Moment) {
  proved require is_balanced(map, ledger)
  claim is_balanced(map, ledger)

  match call {
    :put(put) => record_put(edit map, edit ledger, put, now)
    :put_dependent(put, depends_on) =>
      record_put_dependent(edit map, edit ledger, put, depends_on, now)
    :set_value(key, value) => record_set_value(edit map, edit ledger, key, value, now)
    :touch(key) => record_touch(edit map, ledger, key, now)
    :remove(key) => record_remove(edit map, edit ledger, key, now)
    :clear => record_clear(edit map, edit ledger, now)
    :sweep(limit) => record_sweep(edit map, edit ledger, limit, now)
  }
}

fn record_put(edit map: Subject, edit ledger: Ledger, put: Put, now: Moment) {
  proved require is_balanced(map, ledger)
  claim is_balanced(map, ledger)

  ledger.record(put.value, map.put(put.key, put.value, now, put.deadline, put.idle))
  proof recount(old map, map, put.key, now)
}

fn record_put_dependent(
  edit map: Subject,
  edit ledger: Ledger,
  put: Put,
  depends_on: [Text],
  now: Moment,
) {
  proved require is_balanced(map, ledger)
  claim is_balanced(map, ledger)

  :stored(replaced) = try_put(edit map, put, depends_on, now) else return
  ledger.record(put.value, replaced)
  proof recount(old map, map, put.key, now)
}

fn record_set_value(edit map: Subject, edit ledger: Ledger, key: Text, value: Int, now: Moment) {
  proved require is_balanced(map, ledger)
  claim is_balanced(map, ledger)

  if set_value(edit map, key, value, now) is some(replaced) { ledger.record(value, replaced) }
  proof recount(old map, map, key, now)
}

fn record_touch(edit map: Subject, ledger: Ledger, key: Text, now: Moment) {
  proved require is_balanced(map, ledger)
  claim is_balanced(map, ledger)

  _ = map.touch(key, now)
  proof recount(old map, map, key, now)
}

fn record_remove(edit map: Subject, edit ledger: Ledger, key: Text, now: Moment) {
  proved require is_balanced(map, ledger)
  claim is_balanced(map, ledger)

  if map.remove(key, now) is some(removed) { ledger.returned.push(removed) }
  proof recount(old map, map, key, now)
}

fn record_clear(edit map: Subject, edit ledger: Ledger, now: Moment) {
  proved require is_balanced(map, ledger)
  claim is_balanced(map, ledger)

  ledger.returned.extend(map.clear(now).map(pair => pair.1))
}

fn Ledger.record(edit self, stored: Int, replaced: Int?) {
  @stored.push(stored)
  if replaced is some(value) { @returned.push(value) }
}

fn record_sweep(edit map: Subject, edit ledger: Ledger, limit: Size, now: Moment) {
  proved require is_balanced(map, ledger)
  claim is_balanced(map, ledger) and map.entries.next_id == old map.entries.next_id
  claim if limit > 0 and (old map).next_sweep(now) == now {
    map.handed_back.size > old map.handed_back.size
  }

  ledger.handed_back.extend(map.sweep(now, limit).lapsed.map(lapsed => lapsed.value))
}

// A call that has a key changes at most the entry that it finds, and a new one.
proof fn recount(before: Subject, after: Subject, key: Text, now: Moment) {
  spec added = before.entries.next_id
  spec found = before.found(key, now) else added

  require after.entries.next_id >= added
    and after.entries.differs_at_most_at(before.entries, found, added)

  claim after.entries.has_counts_of(before.entries, found, added)

  entries.counts_differ_at(before.entries, after.entries, found, added)
}

fn live_values(map: Subject, now: Moment) -> List<Int?> {
  proved require every id, _ in map.entries.by_id { map.entries.lives(id, map.time(now)) }
  claim every value: Int { result.count_of(some(value)) == map.entries.count_of(value) } by {
    finds_every_value(map, map.entries.next_id, value, now)
  }

  keys = map.keys(now)
  var values = List<Int?>()
  for done, key in keys {
    invariant values == keys[..done].map(earlier => value_found(map, earlier, now))

    values.push(map.get(key, now))
  }

  values
}

spec fn value_found(map: Subject, key: Text, now: Moment) -> Int? {
  map.entries.by_id.get(try map.found(key, now))?.value
}

proof fn finds_every_value(map: Subject, bound: Id, value: Int, now: Moment) {
  require every id, _ in map.entries.by_id { map.entries.lives(id, map.time(now)) }
  claim map.entries.live_keys_below(bound, map.time(now))
      .map(key => value_found(map, key, now))
      .count_of(some(value))
    == map.entries.count_below(bound, value)
  decreases bound

  if bound == 0 { return }
  finds_every_value(map, bound - 1, value, now)
  entries.all_stay_lapsed(map.entries, map.entries, map.latest else now, map.time(now))
}
