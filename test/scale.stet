// Runs large maps of awkward shapes, checks what comes back, and prints how long each part took.
// Work that grew with the square of the size, or with the number of paths, would never finish.

import expiring { ExpiringMap }

const start = Moment.epoch()
const count = 1_000_000
const sweep_limit = 100

fn timed<E>(label: Str, work: fn() fails E) fails E {
  began = Clock.monotonic()
  work()
  Console.print("{label}: {(Clock.monotonic() - began).ms()} ms")
}

// Sweeps until nothing is due, and checks that each key below `size` came back once.
fn drain(edit map: ExpiringMap<Int, Int>, now: Moment, size: Size) {
  var seen = List.filled(size, false), slowest = 0s
  while map.next_sweep(now) == now {
    began = Clock.monotonic()
    sweep = map.sweep(now, sweep_limit)
    slowest = max(slowest, Clock.monotonic() - began)
    if sweep.lapsed.size > sweep_limit { panic("a sweep went over its limit") }
    for lapsed in sweep.lapsed {
      if seen[lapsed.key] { panic("{lapsed.key} was handed back twice") }
      seen[lapsed.key] = true
    }
  }

  if seen.has(false) { panic("an entry was never handed back") }
  Console.print("  slowest sweep of {sweep_limit}: {slowest}")
}

fn expect_live(map: ExpiringMap<Int, Int>, key: Int, now: Moment, expected: Bool) {
  if map.has(key, now) != expected { panic("the lookup of {key} at {now} is wrong") }
}

fn restart(label: Str, edit map: ExpiringMap<Int, Int>) {
  var snapshot = List<u8>()
  timed("{label}, save", () => { snapshot = map.save() })
  timed("{label}, restore", () => { map = ExpiringMap<Int, Int>.restore(snapshot) })
  Console.print("  snapshot: {snapshot.size} bytes")
}

// Clears a copy of the map, whose live keys have to be those below `size`, in order.
fn clear_a_copy(label: Str, map: ExpiringMap<Int, Int>, now: Moment, size: Size) {
  var full = copy map, cleared = List<(Int, Int)>()
  timed("{label}, clear", () => { cleared = full.clear(now) })
  if cleared != List.filled_by(size, key => (key, key)) { panic("a clear's list is wrong") }
  if not full.keys(now).is_empty() { panic("an entry outlived a clear") }
}

fn independent_entries() {
  var map = ExpiringMap<Int, Int>.new()
  timed(
    "independent, put",
    () => for key in 0..count {
      map.put(key, key, start, idle: (10 + key * 7919 % 1000) * 1s)
    },
  )
  timed(
    "independent, look up",
    () => for key in 0..count { expect_live(map, key, start + 1s, true) },
  )
  timed("independent, touch", () => for key in 0..count { _ = map.touch(key, start + 5s) })
  clear_a_copy("independent", map, start + 5s, count)
  restart("independent", edit map)
  timed("independent, sweep", () => drain(edit map, start + 2000s, count))
}

// Builds a map whose entries all rest on entry 0, and then lets that one lapse.
fn family(label: Str, parents_of: fn(Int) -> List<Int>) {
  var map = ExpiringMap<Int, Int>.new()
  map.put(0, 0, start, idle: 10s)
  timed(
    "{label}, put",
    () => for key in 1..count { map.put_dependent(key, key, start, parents_of(key)) },
  )
  timed("{label}, touch the root", () => for _ in 0..count { _ = map.touch(0, start + 5s) })
  timed("{label}, look up", () => for key in 0..count { expect_live(map, key, start + 14s, true) })
  expect_live(map, count - 1, start + 15s, false)
  clear_a_copy(label, map, start + 14s, count)

  // This moves the map's time, so that the whole family is waiting for a sweep when it's saved.
  map.remove(count, start + 15s)
  restart(label, edit map)
  timed("{label}, sweep", () => drain(edit map, start + 15s, count))
}

// With a lapsed parent waiting, each lookup has to visit the entry's ancestors.
fn overdue_lookups() {
  var map = ExpiringMap<Int, Int>.new()
  map.put(0, 0, start, deadline: start + 1s)
  map.put_dependent(-1, 0, start, [0])
  map.put(1, 1, start)
  for key in 2..count { map.put_dependent(key, key, start, [1]) }
  timed(
    "overdue, look up with no parent",
    () => for _ in 2..count { expect_live(map, 1, start + 1s, true) },
  )
  timed(
    "overdue, look up with one parent",
    () => for key in 2..count { expect_live(map, key, start + 1s, true) },
  )
}

// A lapsed entry that nothing depends on makes no call walk.
fn chain_beside_a_lapsed_entry() {
  var map = ExpiringMap<Int, Int>.new()
  map.put(-1, 0, start, deadline: start + 1s)
  map.put(0, 0, start + 2s)
  timed(
    "beside a lapsed entry, put",
    () => for key in 1..count { map.put_dependent(key, key, start + 2s, [key - 1], idle: 1h) },
  )
  timed(
    "beside a lapsed entry, touch",
    () => for key in 0..count { _ = map.touch(key, start + 3s) },
  )
  timed(
    "beside a lapsed entry, look up",
    () => for key in 0..count { expect_live(map, key, start + 3s, true) },
  )
}

fn many_parents() {
  var map = ExpiringMap<Int, Int>.new()
  for key in 0..count { map.put(key, key, start, deadline: start + (10 + key) * 1s) }
  parents = map.keys(start)
  timed("many parents, put", () => { map.put_dependent(count, count, start, parents) })
  restart("many parents", edit map)
  expect_live(map, count, start + 9s, true)
  clear_a_copy("many parents", map, start + 9s, count + 1)
  timed("many parents, look up once", () => expect_live(map, count, start + 10s, false))
  timed("many parents, sweep", () => drain(edit map, start + (10 + count) * 1s, count + 1))
}

// Each entry depends on one of its own that has been removed.
fn orphans() {
  var map = ExpiringMap<Int, Int>.new()
  for key in 0..count {
    map.put(-1, 0, start)
    map.put_dependent(key, key, start, [-1])
  }

  map.remove(-1, start)
  restart("orphans", edit map)
  timed("orphans, sweep", () => drain(edit map, start, count))
}

// Replacing an entry that has a dependent has to rule out a circle through each key that's listed.
fn listed_chain() {
  var map = ExpiringMap<Int, Int>.new()
  map.put(0, 0, start)
  for key in 1..count { map.put_dependent(key, key, start, [key - 1]) }
  chain = map.keys(start)
  map.put(count, 0, start)
  map.put_dependent(count + 1, 0, start, [count])
  timed("listed chain, replace", () => { map.put_dependent(count, 1, start, chain) })
  expect_live(map, count + 1, start, false)
  timed("listed chain, put with a sweep due", () => { map.put_dependent(-1, 0, start, chain) })
  expect_live(map, -1, start, true)
}

fn main() {
  listed_chain()
  many_parents()
  overdue_lookups()
  chain_beside_a_lapsed_entry()
  orphans()
  independent_entries()
  family("one parent", _ => [0])
  family("chain", key => [key - 1])
  family("ladder", key => [key - 1, max(key - 2, 0)])
}
