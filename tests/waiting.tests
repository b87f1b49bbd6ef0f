// Uses maps in which a lapsed entry is waiting for a sweep. The large ones would run out of time if
// each call walked over its key's ancestors.

import expiring { Lapsed }
import ./helpers { Subject, at }

test "an unrelated lapsed entry doesn't slow lookups under a wide group" {
  count = 20_000
  var map = Subject.new()
  members = List.filled_by(count, n => "member {n}")
  for member in members { map.put(member, 0, at(0)) }
  map.put_dependent("group", 0, at(0), members)
  for n in 0..count { map.put_dependent("invitation {n}", n, at(0), ["group"]) }
  map.put("x", 0, at(0), deadline: at(5))
  if each(false, true) { map = Subject.restore(map.save()) }
  expect not map.has("x", at(5))
  for n in 0..count { expect map.get("invitation {n}", at(5)) == n }
  map.remove("member 7", at(6))
  expect not map.has("group", at(6)) and not map.has("invitation 0", at(6))
}

test "an unrelated lapsed entry doesn't slow putting a long chain" {
  var map = Subject.new()
  map.put("x", 0, at(0), deadline: at(1))
  map.put("0", 0, at(2))
  for n in 1..100_000 { map.put_dependent("{n}", n, at(2), ["{n - 1}"]) }
  expect map.sweep(at(2), 10).lapsed
    == [Lapsed { key: "x", value: 0, reason: :deadline, at: at(1) }]
}

test "with an unrelated entry waiting, a touch still sets when its entry's descendants lapse" {
  var map = Subject.new()
  map.put("x", 0, at(0), deadline: at(1))
  map.put("p", 1, at(0), idle: 10m)
  map.put_dependent("c", 2, at(0), ["p"])
  map.put_dependent("d", 3, at(0), ["c"])
  expect map.touch("p", at(8))
  if each(false, true) { map = Subject.restore(map.save()) }
  expect map.has("d", at(17)) and not map.has("d", at(18))
}
