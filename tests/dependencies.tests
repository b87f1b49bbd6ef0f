// Puts entries that depend on others, and sees when they lapse or are refused.

import expiring { BadDependency, ExpiringMap, Lapsed, Reason, Sweep }
import ./helpers { Subject, at }

fn reasons_of(sweep: Sweep<Text, Int>) -> List<(Text, Reason<Text>, Moment)> {
  sweep.lapsed.map(lapsed => (lapsed.key, lapsed.reason, lapsed.at))
}

// A session that lapses after 10 idle minutes, an upload that depends on it, and a part of that
// upload.
fn family() -> ExpiringMap<Text, Int> {
  var map = Subject.new()
  map.put("session", 1, at(0), idle: 10m)
  map.put_dependent("upload", 2, at(0), depends_on: ["session"], idle: 60m)
  map.put_dependent("part", 3, at(0), depends_on: ["upload"])
  map
}

test "touching an entry never carries it past what it depends on" {
  var map = family()
  expect map.touch("upload", at(9)) and map.touch("part", at(9))
  expect not map.has("upload", at(10)) and not map.touch("part", at(10))
  expect reasons_of(map.sweep(at(99), 9)) == [
    ("session", :idle, at(10)),
    ("upload", :dependency("session"), at(10)),
    ("part", :dependency("upload"), at(10)),
  ]
}

test "touching an entry keeps its dependents live too" {
  var map = family()
  expect map.touch("session", at(9))
  expect map.has("part", at(18)) and not map.has("part", at(19))
}

test "removing or replacing an entry makes its dependents lapse" {
  var map = family()
  expect (if each(true, false) {
    map.remove("session", at(5))
  } else {
    map.put("session", 9, at(5))
  }) == 1

  expect not map.has("part", at(5)) and map.next_sweep(at(5)) == at(5)
  expect reasons_of(map.sweep(at(99), 9))
    == [("upload", :dependency("session"), at(5)), ("part", :dependency("upload"), at(5))]
}

test "a new entry under an old key doesn't revive the old one's dependents" {
  var map = family()
  _ = map.sweep(at(10), each(0..4))
  map.put("session", 9, at(10))
  expect not map.has("upload", at(10)) and not map.has("part", at(10))
}

test "a dependent put with no dependencies replaces an entry, as a plain put does" {
  var map = Subject.new()
  map.put("a", 1, at(0))
  expect map.put_dependent("a", 2, at(1), depends_on: [], deadline: at(5)) == 1
  expect map.get("a", at(4)) == 2 and not map.has("a", at(5))
  expect map.sweep(at(9), 10)
    == Sweep { lapsed: [Lapsed { key: "a", value: 2, reason: :deadline, at: at(5) }], next: none }
}

test "an entry that idles out just as its dependency ends is handed back as idle" {
  var map = Subject.new()
  map.put("p", 1, at(0), deadline: at(10))
  map.put_dependent("c", 2, at(0), ["p"], idle: 6m)
  expect map.touch("c", at(4))
  expect reasons_of(map.sweep(at(20), 10)).sorted_by(lapsed => lapsed.0)
    == [("c", :idle, at(10)), ("p", :deadline, at(10))]
}

test "an entry with several reasons is handed back once, with the earliest" {
  var map = family()
  map.put("early", 4, at(0), deadline: at(7))
  map.put_dependent("both", 5, at(0), depends_on: ["part", "early", "early"], deadline: at(8))
  map.put_dependent("tied", 6, at(0), depends_on: ["early"], deadline: at(7), idle: 7m)
  expect reasons_of(map.sweep(at(99), 9)).filter(lapsed => lapsed.2 < at(10)) == [
    ("early", :deadline, at(7)),
    ("tied", :deadline, at(7)),
    ("both", :dependency("early"), at(7)),
  ]

  expect map.next_sweep(at(99)) is none
}

test "a large family is handed back a limited number at a time" {
  var map = family()
  for n in 0..98 {
    map.put_dependent("device {n}", n, at(0), depends_on: ["session"])
  }

  for _ in 0..10 {
    sweep = map.sweep(at(10), 10)
    expect sweep.lapsed.size == 10 and sweep.next == at(10)
  }

  last = map.sweep(at(10), 10)
  expect last.lapsed.size == 1 and last.next is none
}

test "keys lists the live entries in the order that they were put, whatever has been swept" {
  var map = family()
  for key in ["c", "a", "b", "c"] { map.put(key, 0, at(0)) }
  expect map.keys(at(9)) == ["session", "upload", "part", "a", "b", "c"]
  _ = map.sweep(at(10), each(0..4))
  expect map.keys(at(10)) == ["a", "b", "c"]
}

test "a put with a bad dependency changes nothing" {
  var map = family()
  expect map.put_dependent("part", 9, at(5), depends_on: ["session", "nobody"]) fails :absent(
    "nobody"
  )
  expect map.put_dependent("new", 9, at(10), depends_on: ["part"]) fails :absent("part")
  expect map.put_dependent("part", 9, at(5), depends_on: ["part"]) fails :circular("part")
  expect map.put_dependent("session", 9, at(5), depends_on: ["part"]) fails :circular("part")
  expect map.get("part", at(9)) == 3 and map.next_sweep(at(9)) == at(10)
}

test "of a circular key and an absent one, a refusal names whichever is listed first" {
  var map = Subject.new()
  map.put("a", 1, at(0))
  map.put_dependent("c", 2, at(0), ["a"])
  expect map.put_dependent("a", 3, at(1), ["c", "nobody"]) fails :circular("c")
  expect map.put_dependent("a", 3, at(1), ["nobody", "c"]) fails :absent("nobody")
  expect map.get("a", at(1)) == 1 and map.get("c", at(1)) == 2
}

test "a refusal's message doesn't give away the key" {
  var map = Subject.new()
  message = {
    map.put_dependent("upload", 1, at(0), ["secret token"])
    "stored"
  } catch e {
    "{e}"
  }

  expect message == "an entry can't depend on a key that has no live entry"
}

test "the message of a circular dependency doesn't give away the key" {
  problem: BadDependency<Text> = :circular("c")
  expect "{problem}" == "an entry can't depend on the one that it replaces, directly or not"
}
