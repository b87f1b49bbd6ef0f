// Saves maps that couldn't be restored, and ones that only just can.

import bytes { Bytes }
import expiring { ExpiringMap, Lapsed, Unsavable }
import json
import ./helpers { at }

data Session is Bytes { name: Text, preferences: json.Tree }

type Sessions = ExpiringMap<Text, Session>

fn plain_session(name: Str) -> Session {
  Session { name, preferences: json.decode<json.Tree>(`{}`) }
}

// Eve's theme is accepted as JSON by itself, and is one level deeper among her preferences.
fn eves_session(brackets: Size) -> Session {
  var session = plain_session("Eve")
  theme = json.decode<json.Tree>("[".repeat(brackets) + "]".repeat(brackets))
  expect session.preferences.put("theme", theme)
  session
}

fn sessions_with(eve: Session, deadline: Moment? = none) -> Sessions {
  var map = Sessions.new()
  map.put("ann", plain_session("Ann"), at(0))
  map.put("bo", plain_session("Bo"), at(0))
  map.put("eve", eve, at(0), deadline)
  map
}

test "JSON that's too deep to read back fails the save, until its entry is removed" {
  var map = sessions_with(eves_session(100))
  expect map.save() fails Unsavable { key: "eve" }
  expect ["ann", "bo", "eve"].all(key => map.has(key, at(0)))
  map.remove("eve", at(0))
  expect Sessions.restore(map.save()).keys(at(0)) == ["ann", "bo"]
}

test "the deepest JSON that reads back is saved" {
  map = Sessions.restore(sessions_with(eves_session(99)).save())
  expect map.keys(at(0)) == ["ann", "bo", "eve"] and map.get("eve", at(0)) == eves_session(99)
}

test "a lapsed entry that can't be read back fails the save, until it's swept" {
  var map = sessions_with(eves_session(100), deadline: at(5))
  expect map.touch("ann", at(10))
  expect map.save() fails Unsavable { key: "eve" }
  expect map.sweep(at(10), 10).lapsed
    == [Lapsed { key: "eve", value: eves_session(100), reason: :deadline, at: at(5) }]
  expect Sessions.restore(map.save()).keys(at(10)) == ["ann", "bo"]
}

test "a lapsed entry that can't be read back fails the save even if its key has been reused" {
  var deep = json.Tree.null
  for _ in 0..101 { deep = :list([deep]) }
  var map = ExpiringMap<Text, json.Tree>.new()
  map.put("eve", deep, at(0), deadline: at(5))
  map.put("eve", :null, at(10))
  expect map.save() fails Unsavable { key: "eve" }
  expect map.sweep(at(10), 10).lapsed
    == [Lapsed { key: "eve", value: deep, reason: :deadline, at: at(5) }]
  expect ExpiringMap<Text, json.Tree>.restore(map.save()).get("eve", at(10)) == json.Tree.null
}

test "the message of a failed save shows no key or value" {
  _ = sessions_with(eves_session(100)).save() catch problem {
    expect "{problem}" == "an entry can't be saved, since the snapshot couldn't be restored"
    return
  }

  panic("the save succeeded")
}

// No reader accepts a blank one, though a caller can make it.
type Login { name: Text }

Login is StandIn {
  fn stand_in(self) -> Text { @name }
  fn from_stand_in(take name: Text) -> Login? {
    if name == "" { none } else { Login { name } }
  }
}

test "a removed key that can't be read back fails the save, until its dependents are swept" {
  blank = Login { name: "" }
  var map = ExpiringMap<Login, Int>.new()
  map.put(blank, 1, at(0))
  map.put_dependent(Login { name: "guest" }, 2, at(0), [blank])
  map.remove(blank, at(0))
  expect map.save() fails Unsavable { key: Login { name: "" } }
  expect map.sweep(at(0), 10).lapsed.size == 1
  expect ExpiringMap<Login, Int>.restore(map.save()).keys(at(0)).is_empty()
}

data Tab { user: Text, tab: Int = 0 }
Tab is Bytes { skip tab }

type Tabs = ExpiringMap<Tab, Int>

fn tab(user: Str, number: Int) -> Tab { Tab { user, tab: number } }

test "two live keys that read back as one fail the save, until one is removed" {
  var map = Tabs.new()
  map.put(tab("ann", 1), 1, at(0))
  map.put(tab("ann", 2), 2, at(0))
  map.put(tab("bo", 1), 3, at(0))
  expect map.save() fails Unsavable { key: Tab { user: "ann", tab: 1 | 2 } }
  map.remove(tab("ann", 1), at(0))
  map = Tabs.restore(map.save())
  expect map.keys(at(0)) == [tab("ann", 0), tab("bo", 0)]
  expect map.get(tab("ann", 0), at(0)) == 2 and map.get(tab("bo", 0), at(0)) == 3
}

test "of two keys that read back as one, a failed save gives the one that was put later" {
  var map = Tabs.new()
  map.put(tab("ann", 1), 1, at(0))
  map.put(tab("ann", 2), 2, at(0))
  expect map.save() fails Unsavable { key: Tab { user: "ann", tab: 2 } }
  map.put(tab("ann", 1), 3, at(0))
  expect map.save() fails Unsavable { key: Tab { user: "ann", tab: 1 } }
}

test "a lapsed key may read back as a later one" {
  var map = Tabs.new()
  map.put(tab("ann", 1), 1, at(0), deadline: at(5))
  map.put(tab("ann", 2), 2, at(0))
  map.put(tab("bo", 1), 3, at(10))
  map = Tabs.restore(map.save())
  expect map.get(tab("ann", 0), at(10)) == 2
  expect map.sweep(at(10), 10).lapsed
    == [Lapsed { key: tab("ann", 0), value: 1, reason: :deadline, at: at(5) }]
}

test "a lapsed key that reads back as an earlier, live one fails the save, until it's swept" {
  var map = Tabs.new()
  map.put(tab("ann", 1), 1, at(0))
  map.put(tab("ann", 2), 2, at(0), deadline: at(5))
  map.put(tab("bo", 1), 3, at(10))
  expect map.save() fails Unsavable { key: Tab { user: "ann", tab: 2 } }
  expect map.sweep(at(10), 10).lapsed.size == 1
  expect Tabs.restore(map.save()).get(tab("ann", 0), at(10)) == 1
}
