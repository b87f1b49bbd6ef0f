// Puts, finds, touches and removes single entries. Each other subject has a file in tests/.

import ./tests/helpers { Subject, Ticket, at, keys_of }

test "an entry is found until its deadline, and not at it" {
  var map = Subject.new()
  map.put("invitation", 1, at(0), deadline: at(10))
  expect map.get("invitation", at(10) - 1us) == 1 and map.has("invitation", at(10) - 1us)
  expect map.get("invitation", at(10)) is none and not map.has("invitation", at(10))
  expect map.get("other", at(0)) is none
}

test "an entry with no limits stays until it's removed" {
  var map = Subject.new()
  map.put("user", 1, at(0))
  end_of_time = at(0) + Duration.from_seconds(Int.max_value())
  expect map.remove("user", end_of_time) == 1
  expect map.get("user", end_of_time) is none
}

test "put and remove return a live value, but not a lapsed one" {
  var map = Subject.new()
  expect map.put("a", 1, at(0), deadline: at(10)) is none
  expect map.put("a", 2, at(5), deadline: at(20)) == 1
  expect map.put("a", 3, at(20), deadline: at(30)) is none
  expect map.get("a", at(20)) == 3
  expect map.remove("a", at(30)) is none
}

test "a value can be changed in place" {
  var map = Subject.new()
  map.put("a", 1, at(0), deadline: at(10))
  if edit map.get("a", at(5)) is some(value) { value += 1 }
  expect map.get("a", at(9)) == 2 and map.get("a", at(10)) is none
}

test "a value doesn't have to be one that can be copied" {
  var map = ExpiringMap<Int, Ticket>.new()
  expect map.put(1, Ticket { number: 7 }, at(0), deadline: at(10)) is none
  expect map.sweep(at(10), 9).lapsed.map(lapsed => lapsed.value.number) == [7]
}

test "an entry whose deadline has already passed is stored, and handed back" {
  var map = Subject.new()
  map.put("late", 1, at(10), deadline: at(5))
  expect not map.has("late", at(10))
  expect map.sweep(at(10), 9).lapsed
    == [Lapsed { key: "late", value: 1, reason: :deadline, at: at(5) }]
}

test "a touch starts the idle allowance again, and a lookup doesn't" {
  var map = Subject.new()
  map.put("session", 1, at(0), idle: 10m)
  expect map.touch("session", at(9)) and map.next_sweep(at(9)) == at(19)
  expect map.get("session", at(18)) == 1 and map.get("session", at(19)) is none
  expect not map.touch("session", at(19)) and not map.has("session", at(19))
  expect map.sweep(at(25), 9).lapsed
    == [Lapsed { key: "session", value: 1, reason: :idle, at: at(19) }]
}

test "touching never carries an entry past its deadline" {
  var map = Subject.new()
  map.put(
    "session",
    1,
    at(0),
    deadline: at(20),
    idle: each(2m, 10m, Duration.from_ms(Int.max_value())),
  )
  for minute in 0..20 { expect map.touch("session", at(minute)) }
  expect not map.touch("session", at(20))
  expect map.sweep(at(99), 9).lapsed
    == [Lapsed { key: "session", value: 1, reason: :deadline, at: at(20) }]
}

test "an idle allowance of zero or less lapses at once" {
  var map = Subject.new()
  map.put("a", 1, at(10), idle: each(0m, -5m))
  expect not map.touch("a", at(10)) and keys_of(map.sweep(at(10), 9)) == ["a"]
}
