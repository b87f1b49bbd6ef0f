import ./tests/helpers { at }

fn lasting(key: Text, value: Int, minutes: Int) -> Put {
  Put { key, value, deadline: at(minutes), idle: none }
}

// A ledger that recorded nothing would balance too.
test "the ledger records each way that a value can go" {
  steps = [
    Step { call: :put(lasting("replaced", 1, 99)), now: at(0) },
    Step { call: :put(lasting("replaced", 2, 99)), now: at(0) },
    Step { call: :set_value("replaced", 3), now: at(0) },
    Step { call: :put(lasting("removed", 4, 99)), now: at(0) },
    Step { call: :put_dependent(lasting("orphan", 5, 99), ["removed"]), now: at(0) },
    Step { call: :remove("removed"), now: at(1) },
    Step { call: :put_dependent(lasting("refused", 6, 99), ["removed"]), now: at(1) },
    Step { call: :sweep(1), now: at(2) },
    Step { call: :put(lasting("reused", 7, 5)), now: at(2) },
    Step { call: :put(lasting("reused", 8, 9)), now: at(5) },
  ]

  (ledger, live) = accounts_for_every_value(Subject.new(), steps, at(10), limit: 1)
  expect ledger
    == Ledger { stored: [1, 2, 3, 4, 5, 7, 8], returned: [1, 2, 4], handed_back: [5, 7, 8] }
  expect live == [some(3)]
}

test "the ledger records a clear, and the sweep of what had lapsed before it" {
  steps = [
    Step { call: :put(lasting("lapsed", 1, 5)), now: at(0) },
    Step { call: :put(lasting("parent", 2, 99)), now: at(0) },
    Step { call: :put_dependent(lasting("child", 3, 99), ["parent"]), now: at(0) },
    Step { call: :clear, now: at(5) },
    Step { call: :put(lasting("parent", 4, 99)), now: at(6) },
  ]

  (ledger, live) = accounts_for_every_value(Subject.new(), steps, at(10), limit: 1)
  expect ledger == Ledger { stored: [1, 2, 3, 4], returned: [2, 3], handed_back: [1] }
  expect live == [some(4)]
}

// The laws on restarts would hold if every save failed.
test "the restart law runs on a map with lapsed entries and gaps in its ids" {
  var map = Subject.new()
  map.put("replaced", 1, at(0))
  map.put("replaced", 2, at(0))
  map.put_dependent("orphan", 3, at(0), ["replaced"])
  map.put("replaced", 4, at(1))
  expect restart(map)?.1 == [1, 2, 3]
  steps = [
    Step { call: :put_dependent(lasting("new", 5, 9), ["replaced"]), now: at(2) },
    Step { call: :remove("replaced"), now: at(3) },
  ]

  expect a_restart_changes_no_answer(map, steps, "new")
}
