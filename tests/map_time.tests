// Passes times that are out of order, to see which calls move the map's own time.

import expiring { Lapsed }
import ./helpers { Subject, at, keys_of }

test "a time before the latest change counts as the time of that change" {
  var map = Subject.new()
  map.put("a", 1, at(-20), deadline: at(-10))
  expect map.has("a", at(-15))
  map.put("b", 2, at(-10))
  expect not map.has("a", at(-15))
}

test "after a put at a time in the future, the map's time stands still until the clock catches up" {
  var map = Subject.new()
  map.put("early", 1, at(3600))
  map.put("invitation", 2, at(0), deadline: at(600))
  map.put("session", 3, at(0), idle: 60m)
  expect not map.has("invitation", at(0))
  expect map.has("session", at(3659)) and not map.has("session", at(3660))
}

test "a lookup or a refused put doesn't keep an earlier time from finding an entry again" {
  var map = Subject.new()
  map.put("session", 1, at(0), idle: 10m)
  expect not map.has("session", at(10))
  expect map.put_dependent("upload", 2, at(10), ["session"]) fails :absent("session")
  expect map.touch("session", at(9)) and map.has("session", at(18))
}

test "a touch that finds nothing still moves the map's time" {
  var map = Subject.new()
  map.put("a", 1, at(0), deadline: at(10))
  expect not map.touch("nobody", at(10))
  expect not map.has("a", at(5)) and map.next_sweep(at(5)) == at(5)
  expect map.sweep(at(5), 10).lapsed
    == [Lapsed { key: "a", value: 1, reason: :deadline, at: at(10) }]
}

test "a touch with a stale time doesn't shorten an entry's life" {
  var map = Subject.new()
  map.put("session", 1, at(10), idle: 10m)
  expect map.touch("session", at(3)) and map.has("session", at(19))
}

test "a sweep that hands nothing back changes no lookup, even if the clock then steps back" {
  var map = Subject.new()
  if each(false, true) { expect keys_of(map.sweep(at(3600), 9)) == [] }
  map.put("invitation", 1, at(0), deadline: at(600))
  map.put("session", 2, at(0), idle: 60m)
  expect map.has("invitation", at(1))
  expect not map.has("session", at(60))
}

test "a sweep changes no lookup from the moment that its last entry lapsed" {
  var map = Subject.new()
  map.put("a", 1, at(0), deadline: at(10))
  map.put("b", 2, at(0), idle: 20m)
  if each(false, true) { expect keys_of(map.sweep(at(30), 1)) == ["a"] }
  expect map.touch("b", at(10)) and map.has("b", at(29)) and not map.has("b", at(30))
}
