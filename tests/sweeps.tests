// Sweeps entries that have no dependencies.

import expiring { Lapsed, Reason, Sweep }
import ./helpers { Subject, at, keys_of }

test "a sweep hands back the earliest entries, up to its limit, and says when to sweep next" {
  var map = Subject.new()
  for (key, minutes) in [("c", 30), ("a", 10), ("d", 99), ("b", 20)] {
    map.put(key, minutes, at(0), deadline: at(minutes))
  }

  expect map.next_sweep(at(0)) == at(10)
  expect map.sweep(at(50), 0) == Sweep { lapsed: [], next: at(50) }
  first = map.sweep(at(50), 2)
  expect keys_of(first) == ["a", "b"] and first.next == at(50)
  second = map.sweep(at(50), 2)
  expect second.lapsed == [Lapsed { key: "c", value: 30, reason: :deadline, at: at(30) }]
  expect second.next == at(99)
  last = map.sweep(at(99), 2)
  expect keys_of(last) == ["d"] and last.next is none
}

test "a lapsed entry is handed back though its key was reused, and the new entry stays" {
  var map = Subject.new()
  map.put("a", 1, at(0), deadline: at(10))
  map.put("a", 2, at(10), deadline: at(20))
  map.put("a", 3, at(20))
  expect map.sweep(at(20), 9).lapsed.map(lapsed => lapsed.value) == [1, 2]
  expect map.get("a", at(20)) == 3
}

test "a reason can be printed" {
  reasons: List<Reason<Text>> = [:deadline, :idle, :dependency("secret token")]
  expect reasons.map(reason => "{reason}")
    == ["reached its deadline", "was idle for too long", "lost a dependency"]
}
