// Saves maps and restores them, as a user would.

import bytes { Anywhere, Bytes }
import expiring { ExpiringMap, Lapsed, Sweep }
import ./helpers { Subject, at }

fn restart<K: Key + Copy + Owned + Bytes<Anywhere>, V: Owned + Bytes<Anywhere>>(
  edit map: ExpiringMap<K, V>,
) {
  map = ExpiringMap<K, V>.restore(map.save())
}

test "a restart keeps limits, touches and dependencies, and time spent down counts as idleness" {
  var map = Subject.new()
  map.put("s", 1, at(0), deadline: at(480), idle: 30m)
  expect map.touch("s", at(20))
  map.put_dependent("i", 2, at(20), ["s"])
  restart(edit map)
  expect map.next_sweep(at(25)) == at(50)
  expect map.get("s", at(49)) == 1 and map.get("i", at(49)) == 2
  expect not map.has("s", at(50)) and not map.has("i", at(50))
  expect map.sweep(at(600), 1)
    == Sweep { lapsed: [Lapsed { key: "s", value: 1, reason: :idle, at: at(50) }], next: at(600) }
  expect map.sweep(at(600), 1) == Sweep {
    lapsed: [Lapsed { key: "i", value: 2, reason: :dependency("s"), at: at(50) }],
    next: none,
  }
}

test "after a restart, an entry still depends on the old entry under a key that was reused" {
  var map = Subject.new()
  map.put("k", 1, at(0), deadline: at(10))
  map.put_dependent("d", 3, at(0), ["k"])
  map.put("k", 2, at(15))
  restart(edit map)
  expect map.get("k", at(15)) == 2 and not map.has("d", at(15))
  expect map.sweep(at(15), 10).lapsed == [
    Lapsed { key: "k", value: 1, reason: :deadline, at: at(10) },
    Lapsed { key: "d", value: 3, reason: :dependency("k"), at: at(10) },
  ]

  expect map.get("k", at(15)) == 2
}

test "restarts partway through a removed entry's dependents hand back just the rest" {
  var map = Subject.new()
  map.put("p", 0, at(0))
  for key in ["a", "b"] { map.put_dependent(key, 1, at(0), ["p"]) }
  map.remove("p", at(5))
  first = map.sweep(at(6), 1).lapsed.map(lapsed => lapsed.key)
  expect first == ["a"] or first == ["b"]
  for _ in 0..2 { restart(edit map) }
  other = if first == ["a"] { "b" } else { "a" }
  expect map.sweep(at(7), 10).lapsed
    == [Lapsed { key: other, value: 1, reason: :dependency("p"), at: at(5) }]
}

test "a restart keeps the order of the keys and edited values, and circles are still refused" {
  var map = Subject.new()
  map.put("b", 1, at(0))
  map.put("a", 2, at(0))
  map.put_dependent("c", 3, at(0), ["a"])
  map.put("b", 4, at(1))
  if edit map.get("a", at(1)) is some(value) { value = 9 }
  restart(edit map)
  expect map.keys(at(2)) == ["a", "c", "b"] and map.get("a", at(2)) == 9
  expect map.put_dependent("a", 5, at(2), ["c"]) fails :circular("c")
  map.put("e", 6, at(2))
  map.remove("a", at(2))
  expect map.keys(at(2)) == ["b", "e"]
}

test "a snapshot brings back what was swept or cleared after it was saved" {
  var map = Subject.new()
  map.put("s", 1, at(0))
  map.put("x", 2, at(0), deadline: at(5))
  snapshot = map.save()
  lapsed = Lapsed<Text, Int> { key: "x", value: 2, reason: :deadline, at: at(5) }
  expect map.sweep(at(6), 10).lapsed == [lapsed]
  expect map.clear(at(7)) == [("s", 1)]
  map = Subject.restore(snapshot)
  expect map.get("s", at(8)) == 1 and map.sweep(at(8), 10).lapsed == [lapsed]
}

test "a restart keeps the map's time" {
  var map = Subject.new()
  map.put("x", 1, at(0), deadline: at(10))
  map.put("y", 2, at(20))
  restart(edit map)
  expect map.get("x", at(5)) is none and not map.touch("x", at(5))
}

test "a time in the future still holds after a restart, even if the map is empty" {
  var map = Subject.new()
  map.remove("nobody", at(60))
  restart(edit map)
  map.put("invitation", 1, at(0), deadline: at(10))
  expect not map.has("invitation", at(0))
}

data Session is Bytes { user: Text, roles: List<Text>, score: F64? }

test "a restart keeps a record, an awkward key and every microsecond" {
  key = "say \"é\"\nagain"
  session = Session { user: "Ann", roles: ["admin"], score: 0.1 }
  var map = ExpiringMap<Text, Session>.new()
  map.put(key, session, at(0), idle: 1s + 1us)
  restart(edit map)
  expect map.get(key, at(0) + 1s) == session and not map.has(key, at(0) + 1s + 1us)
}

test "a new map restarts, and still has no time of its own" {
  var map = Subject.new()
  restart(edit map)
  expect map.keys(at(0)).is_empty() and map.next_sweep(at(0)) is none
  map.put("a", 1, at(-20), deadline: at(-10))
  expect map.has("a", at(-15))
}

test "a long chain that's waiting for a sweep restarts, and leaves nothing behind once it's swept" {
  count = 100_000
  var map = ExpiringMap<Int, Int>.new()
  map.put(0, 0, at(0), deadline: at(10))
  for key in 1..count { map.put_dependent(key, key, at(0), [key - 1]) }
  map.put(count, count, at(20))
  restart(edit map)
  var keys = List<Int>()
  while map.next_sweep(at(20)) is not none {
    for lapsed in map.sweep(at(20), 1000).lapsed {
      expect lapsed.at == at(10)
      keys.push(lapsed.key)
    }
  }

  expect keys.sorted() == List.filled_by(count, key => key)
  expect map.keys(at(20)) == [count] and map.save().size < 1000
}

test "the key of a removed entry is saved once, however many entries depended on it" {
  key = "k".repeat(10_000)
  var map = Subject.new()
  map.put(key, 0, at(0))
  for n in 0..50 { map.put_dependent("{n}", n, at(0), [key]) }
  map.remove(key, at(0))
  expect map.save().size < 2 * key.size
}

test "a restart keeps the furthest times and the longest allowances" {
  forever = Duration.from_seconds(Int.max_value())
  var map = Subject.new()
  map.put("a", 1, at(0) - forever, deadline: at(0) + forever, idle: forever)
  map.put("b", 2, at(0) - forever, idle: 0s - forever)
  var restored = Subject.restore(map.save())
  expect restored.keys(at(0) + forever - 1us) == ["a"]
  expect restored.sweep(at(0) + forever, 9) == map.sweep(at(0) + forever, 9)
}

unique type Voucher { number: Int }

Voucher is StandIn {
  fn stand_in(self) -> Int { @number }
  fn from_stand_in(take number: Int) -> Voucher? { Voucher { number } }
}

test "a value that can't be copied can be saved, if it can be written" {
  var map = ExpiringMap<(Int, Text?), Voucher>.new()
  expect map.put((1, none), Voucher { number: 7 }, at(0)) is none
  restart(edit map)
  expect map.get((1, none), at(0))?.number == 7
}

data DollarPrice is Bytes { amount: u32 }
data Price { amount: Int }

Price is Bytes {
  is_saved = true
  version = 2
  fn upgrade(take old: DollarPrice) -> Price { Price { amount: Int(old.amount) * 100 } }
}

test "keys and values that an earlier release of the user's saved are upgraded, once" {
  var earlier = ExpiringMap<DollarPrice, DollarPrice>.new()
  earlier.put(DollarPrice { amount: 1 }, DollarPrice { amount: 0 }, at(0))
  earlier.put_dependent(DollarPrice { amount: 2 }, DollarPrice { amount: 3 }, at(0), [
    DollarPrice { amount: 1 },
  ])
  earlier.remove(DollarPrice { amount: 1 }, at(0))
  var map = ExpiringMap<Price, Price>.restore(earlier.save())
  restart(edit map)
  expect map.sweep(at(0), 9).lapsed == [
    Lapsed {
      key: Price { amount: 200 },
      value: Price { amount: 300 },
      reason: :dependency(Price { amount: 100 }),
      at: at(0),
    },
  ]
}
