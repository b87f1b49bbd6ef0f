// Clears maps, as a user would.

import expiring { ExpiringMap, Lapsed, Sweep }
import ./helpers { Subject, Ticket, at }

test "a clear returns an entry along with what it depends on, and leaves nothing to sweep" {
  var map = Subject.new()
  map.put("s", 1, at(0), deadline: at(480), idle: 30m)
  map.put_dependent("i", 2, at(0), ["s"])
  map.put("d", 3, at(0))
  expect map.clear(at(10)) == [("s", 1), ("i", 2), ("d", 3)]
  expect map.keys(at(10)).is_empty() and map.next_sweep(at(10)) is none
  expect map.sweep(at(600), 10) == Sweep { lapsed: [], next: none }
}

test "a clear returns edited values, in the order that they were put, and only once" {
  var map = Subject.new()
  map.put("b", 1, at(0))
  map.put("a", 2, at(0))
  map.put_dependent("c", 3, at(0), ["a"])
  map.put("b", 4, at(1))
  if edit map.get("a", at(1)) is some(value) { value = 9 }
  expect map.clear(at(2)) == [("a", 9), ("c", 3), ("b", 4)]
  expect map.clear(at(2)).is_empty()
}

test "a new entry under a cleared key has nothing to do with the old one" {
  var map = Subject.new()
  map.put("s", 1, at(0), deadline: at(10))
  map.put_dependent("i", 2, at(0), ["s"])
  map.clear(at(5))
  expect map.put_dependent("j", 3, at(6), ["s"]) fails :absent("s")
  expect map.put("s", 7, at(6)) is none
  expect map.get("s", at(20)) == 7 and not map.has("i", at(20))
  expect map.sweep(at(20), 10).lapsed.is_empty()
}

test "a clear moves the map's time, even if it has nothing to return" {
  var map = Subject.new()
  expect map.clear(at(20)).is_empty()
  map.put("x", 1, at(5), idle: 10m)
  expect map.has("x", at(29)) and not map.has("x", at(30))
}

test "what was cleared stays gone after a restart, even if the clock steps back" {
  var map = Subject.new()
  map.put("s", 1, at(0))
  map.clear(at(10))
  map = Subject.restore(map.save())
  expect map.get("s", at(5)) is none and not map.touch("s", at(5))
}

test "a long chain is cleared in order, and leaves nothing behind" {
  count = 100_000
  var map = ExpiringMap<Int, Int>.new()
  map.put(0, 0, at(0))
  for key in 1..count { map.put_dependent(key, -key, at(0), [key - 1]) }
  expect map.clear(at(1)) == List.filled_by(count, key => (key, -key))
  expect map.save().size < 1000
}

test "what had lapsed before a clear is never found, and is handed back with its true reason" {
  var map = Subject.new()
  map.put("live", 1, at(0))
  map.put("removed", 2, at(0))
  map.put_dependent("orphan", 3, at(0), ["live", "removed"])
  map.put_dependent("idle", 4, at(0), ["live"], idle: 5m)
  map.put_dependent("child", 5, at(0), ["live", "idle"])
  map.put_dependent("tied", 6, at(0), ["live"], deadline: at(10))
  map.remove("removed", at(2))
  expect map.clear(at(10)) == [("live", 1)]
  if each(false, true) { map = Subject.restore(map.save()) }
  expect map.keys(at(3)).is_empty() and not map.touch("idle", at(3))
  expect map.clear(at(3)).is_empty() and map.next_sweep(at(10)) == at(10)
  expect map.sweep(at(600), 10) == Sweep {
    lapsed: [
      Lapsed { key: "orphan", value: 3, reason: :dependency("removed"), at: at(2) },
      Lapsed { key: "idle", value: 4, reason: :idle, at: at(5) },
      Lapsed { key: "child", value: 5, reason: :dependency("idle"), at: at(5) },
      Lapsed { key: "tied", value: 6, reason: :deadline, at: at(10) },
    ],
    next: none,
  }

  expect map.save().size < 100
}

test "a clear with a stale time goes by the map's time, and tells a reused key's entries apart" {
  var map = Subject.new()
  map.put("k", 1, at(0), deadline: at(10))
  map.put("other", 2, at(0), deadline: at(15))
  map.put("k", 3, at(20))
  expect map.clear(at(5)) == [("k", 3)]
  expect map.sweep(at(5), 10).lapsed.map(lapsed => lapsed.value) == [1, 2]
}

test "values that can't be copied or saved can be cleared" {
  var map = ExpiringMap<Int, Ticket>.new()
  expect map.put(1, Ticket { number: 7 }, at(0)) is none
  expect map.clear(at(1)).map(((key, ticket)) => (key, ticket.number)) == [(1, 7)]
}
