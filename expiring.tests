import ./tests/helpers { Subject, Ticket, at }

test "an entry is found until its deadline, and not at it" {
  var map = Subject.new()
  map.put("invitation", 1, at(0), deadline: at(10))
  expect map.get("invitation", at(10) - 1us) == 1 and map.has("invitation", at(10) - 1us)
  expect map.get("invitation", at(10)) is none and not map.has("invitation", at(10))
  expect map.get("other", at(0)) is none
}

test "an entry with no limits stays until it's removed" {
  var map = Subject.new()
  map.put("user", 1, at(0))
  end_of_time = at(0) + Duration.from_seconds(Int.max_value())
  expect map.remove("user", end_of_time) == 1
  expect map.get("user", end_of_time) is none
}

test "put and remove return a live value, but not a lapsed one" {
  var map = Subject.new()
  expect map.put("a", 1, at(0), deadline: at(10)) is none
  expect map.put("a", 2, at(5), deadline: at(20)) == 1
  expect map.put("a", 3, at(20), deadline: at(30)) is none
  expect map.get("a", at(20)) == 3
  expect map.remove("a", at(30)) is none
}

test "a value can be changed in place" {
  var map = Subject.new()
  map.put("a", 1, at(0), deadline: at(10))
  if edit map.get("a", at(5)) is some(value) { value += 1 }
  expect map.get("a", at(9)) == 2 and map.get("a", at(10)) is none
}

test "a time before the latest change counts as the time of that change" {
  var map = Subject.new()
  map.put("a", 1, at(-20), deadline: at(-10))
  expect map.has("a", at(-15))
  map.put("b", 2, at(-10))
  expect not map.has("a", at(-15))
}

test "after a put at a time in the future, the map's time stands still until the clock catches up" {
  var map = Subject.new()
  map.put("early", 1, at(3600))
  map.put("invitation", 2, at(0), deadline: at(600))
  map.put("session", 3, at(0), idle: 60m)
  expect not map.has("invitation", at(0))
  expect map.has("session", at(3659)) and not map.has("session", at(3660))
}

test "a lookup or a refused put doesn't keep an earlier time from finding an entry again" {
  var map = Subject.new()
  map.put("session", 1, at(0), idle: 10m)
  expect not map.has("session", at(10))
  expect map.put_dependent("upload", 2, at(10), ["session"]) fails :absent("session")
  expect map.touch("session", at(9)) and map.has("session", at(18))
}

test "a touch that finds nothing still moves the map's time" {
  var map = Subject.new()
  map.put("a", 1, at(0), deadline: at(10))
  expect not map.touch("nobody", at(10))
  expect not map.has("a", at(5)) and map.next_sweep(at(5)) == at(5)
  expect map.sweep(at(5), 10).lapsed
    == [Lapsed { key: "a", value: 1, reason: :deadline, at: at(10) }]
}

fn keys_of(sweep: Sweep<Text, Int>) -> List<Text> { sweep.lapsed.map(lapsed => lapsed.key) }

test "a sweep hands back the earliest entries, up to its limit, and says when to sweep next" {
  var map = Subject.new()
  for (key, minutes) in [("c", 30), ("a", 10), ("d", 99), ("b", 20)] {
    map.put(key, minutes, at(0), deadline: at(minutes))
  }

  expect map.next_sweep(at(0)) == at(10)
  expect map.sweep(at(50), 0) == Sweep { lapsed: [], next: at(50) }
  first = map.sweep(at(50), 2)
  expect keys_of(first) == ["a", "b"] and first.next == at(50)
  second = map.sweep(at(50), 2)
  expect second.lapsed == [Lapsed { key: "c", value: 30, reason: :deadline, at: at(30) }]
  expect second.next == at(99)
  last = map.sweep(at(99), 2)
  expect keys_of(last) == ["d"] and last.next is none
}

test "a lapsed entry is handed back though its key was reused, and the new entry stays" {
  var map = Subject.new()
  map.put("a", 1, at(0), deadline: at(10))
  map.put("a", 2, at(10), deadline: at(20))
  map.put("a", 3, at(20))
  expect map.sweep(at(20), 9).lapsed.map(lapsed => lapsed.value) == [1, 2]
  expect map.get("a", at(20)) == 3
}

test "an entry whose deadline has already passed is stored, and handed back" {
  var map = Subject.new()
  map.put("late", 1, at(10), deadline: at(5))
  expect not map.has("late", at(10))
  expect map.sweep(at(10), 9).lapsed
    == [Lapsed { key: "late", value: 1, reason: :deadline, at: at(5) }]
}

test "a sweep that hands nothing back changes no lookup, even if the clock then steps back" {
  var map = Subject.new()
  if each(false, true) { expect keys_of(map.sweep(at(3600), 9)) == [] }
  map.put("invitation", 1, at(0), deadline: at(600))
  map.put("session", 2, at(0), idle: 60m)
  expect map.has("invitation", at(1))
  expect not map.has("session", at(60))
}

test "a sweep changes no lookup from the moment that its last entry lapsed" {
  var map = Subject.new()
  map.put("a", 1, at(0), deadline: at(10))
  map.put("b", 2, at(0), idle: 20m)
  if each(false, true) { expect keys_of(map.sweep(at(30), 1)) == ["a"] }
  expect map.touch("b", at(10)) and map.has("b", at(29)) and not map.has("b", at(30))
}

test "a value doesn't have to be one that can be copied" {
  var map = ExpiringMap<Int, Ticket>.new()
  expect map.put(1, Ticket { number: 7 }, at(0), deadline: at(10)) is none
  expect map.sweep(at(10), 9).lapsed.map(lapsed => lapsed.value.number) == [7]
}

test "a touch starts the idle allowance again, and a lookup doesn't" {
  var map = Subject.new()
  map.put("session", 1, at(0), idle: 10m)
  expect map.touch("session", at(9)) and map.next_sweep(at(9)) == at(19)
  expect map.get("session", at(18)) == 1 and map.get("session", at(19)) is none
  expect not map.touch("session", at(19)) and not map.has("session", at(19))
  expect map.sweep(at(25), 9).lapsed
    == [Lapsed { key: "session", value: 1, reason: :idle, at: at(19) }]
}

test "touching never carries an entry past its deadline" {
  var map = Subject.new()
  map.put(
    "session",
    1,
    at(0),
    deadline: at(20),
    idle: each(2m, 10m, Duration.from_ms(Int.max_value())),
  )
  for minute in 0..20 { expect map.touch("session", at(minute)) }
  expect not map.touch("session", at(20))
  expect map.sweep(at(99), 9).lapsed
    == [Lapsed { key: "session", value: 1, reason: :deadline, at: at(20) }]
}

test "a touch with a stale time doesn't shorten an entry's life" {
  var map = Subject.new()
  map.put("session", 1, at(10), idle: 10m)
  expect map.touch("session", at(3)) and map.has("session", at(19))
}

test "an idle allowance of zero or less lapses at once" {
  var map = Subject.new()
  map.put("a", 1, at(10), idle: each(0m, -5m))
  expect not map.touch("a", at(10)) and keys_of(map.sweep(at(10), 9)) == ["a"]
}

fn reasons_of(sweep: Sweep<Text, Int>) -> List<(Text, Reason<Text>, Moment)> {
  sweep.lapsed.map(lapsed => (lapsed.key, lapsed.reason, lapsed.at))
}

// A session that lapses after 10 idle minutes, an upload that depends on it, and a part of that
// upload.
fn family() -> ExpiringMap<Text, Int> {
  var map = Subject.new()
  map.put("session", 1, at(0), idle: 10m)
  map.put_dependent("upload", 2, at(0), depends_on: ["session"], idle: 60m)
  map.put_dependent("part", 3, at(0), depends_on: ["upload"])
  map
}

test "touching an entry never carries it past what it depends on" {
  var map = family()
  expect map.touch("upload", at(9)) and map.touch("part", at(9))
  expect not map.has("upload", at(10)) and not map.touch("part", at(10))
  expect reasons_of(map.sweep(at(99), 9)) == [
    ("session", :idle, at(10)),
    ("upload", :dependency("session"), at(10)),
    ("part", :dependency("upload"), at(10)),
  ]
}

test "touching an entry keeps its dependents live too" {
  var map = family()
  expect map.touch("session", at(9))
  expect map.has("part", at(18)) and not map.has("part", at(19))
}

test "removing or replacing an entry makes its dependents lapse" {
  var map = family()
  expect (if each(true, false) {
    map.remove("session", at(5))
  } else {
    map.put("session", 9, at(5))
  }) == 1

  expect not map.has("part", at(5)) and map.next_sweep(at(5)) == at(5)
  expect reasons_of(map.sweep(at(99), 9))
    == [("upload", :dependency("session"), at(5)), ("part", :dependency("upload"), at(5))]
}

test "a new entry under an old key doesn't revive the old one's dependents" {
  var map = family()
  _ = map.sweep(at(10), each(0..4))
  map.put("session", 9, at(10))
  expect not map.has("upload", at(10)) and not map.has("part", at(10))
}

test "a put with a bad dependency changes nothing" {
  var map = family()
  expect map.put_dependent("part", 9, at(5), depends_on: ["session", "nobody"]) fails :absent(
    "nobody"
  )
  expect map.put_dependent("new", 9, at(10), depends_on: ["part"]) fails :absent("part")
  expect map.put_dependent("part", 9, at(5), depends_on: ["part"]) fails :circular("part")
  expect map.put_dependent("session", 9, at(5), depends_on: ["part"]) fails :circular("part")
  expect map.get("part", at(9)) == 3 and map.next_sweep(at(9)) == at(10)
}

test "a dependent put with no dependencies replaces an entry, as a plain put does" {
  var map = Subject.new()
  map.put("a", 1, at(0))
  expect map.put_dependent("a", 2, at(1), depends_on: [], deadline: at(5)) == 1
  expect map.get("a", at(4)) == 2 and not map.has("a", at(5))
  expect map.sweep(at(9), 10)
    == Sweep { lapsed: [Lapsed { key: "a", value: 2, reason: :deadline, at: at(5) }], next: none }
}

test "of a circular key and an absent one, a refusal names whichever is listed first" {
  var map = Subject.new()
  map.put("a", 1, at(0))
  map.put_dependent("c", 2, at(0), ["a"])
  expect map.put_dependent("a", 3, at(1), ["c", "nobody"]) fails :circular("c")
  expect map.put_dependent("a", 3, at(1), ["nobody", "c"]) fails :absent("nobody")
  expect map.get("a", at(1)) == 1 and map.get("c", at(1)) == 2
}

test "the message of a circular dependency doesn't give away the key" {
  problem: BadDependency<Text> = :circular("c")
  expect "{problem}" == "an entry can't depend on the one that it replaces, directly or not"
}

test "an entry that idles out just as its dependency ends is handed back as idle" {
  var map = Subject.new()
  map.put("p", 1, at(0), deadline: at(10))
  map.put_dependent("c", 2, at(0), ["p"], idle: 6m)
  expect map.touch("c", at(4))
  expect reasons_of(map.sweep(at(20), 10)).sorted_by(lapsed => lapsed.0)
    == [("c", :idle, at(10)), ("p", :deadline, at(10))]
}

test "an entry with several reasons is handed back once, with the earliest" {
  var map = family()
  map.put("early", 4, at(0), deadline: at(7))
  map.put_dependent("both", 5, at(0), depends_on: ["part", "early", "early"], deadline: at(8))
  map.put_dependent("tied", 6, at(0), depends_on: ["early"], deadline: at(7), idle: 7m)
  expect reasons_of(map.sweep(at(99), 9)).filter(lapsed => lapsed.2 < at(10)) == [
    ("early", :deadline, at(7)),
    ("tied", :deadline, at(7)),
    ("both", :dependency("early"), at(7)),
  ]

  expect map.next_sweep(at(99)) is none
}

test "a large family is handed back a limited number at a time" {
  var map = family()
  for n in 0..98 {
    map.put_dependent("device {n}", n, at(0), depends_on: ["session"])
  }

  for _ in 0..10 {
    sweep = map.sweep(at(10), 10)
    expect sweep.lapsed.size == 10 and sweep.next == at(10)
  }

  last = map.sweep(at(10), 10)
  expect last.lapsed.size == 1 and last.next is none
}

test "keys lists the live entries in the order that they were put, whatever has been swept" {
  var map = family()
  for key in ["c", "a", "b", "c"] { map.put(key, 0, at(0)) }
  expect map.keys(at(9)) == ["session", "upload", "part", "a", "b", "c"]
  _ = map.sweep(at(10), each(0..4))
  expect map.keys(at(10)) == ["a", "b", "c"]
}

test "a refusal's message doesn't give away the key" {
  var map = Subject.new()
  message = {
    map.put_dependent("upload", 1, at(0), ["secret token"])
    "stored"
  } catch e {
    "{e}"
  }

  expect message == "an entry can't depend on a key that has no live entry"
}

test "a reason can be printed" {
  reasons: List<Reason<Text>> = [:deadline, :idle, :dependency("secret token")]
  expect reasons.map(reason => "{reason}")
    == ["reached its deadline", "was idle for too long", "lost a dependency"]
}
