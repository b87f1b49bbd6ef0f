// Saves maps that couldn't be restored, and ones that only just can.

import bytes { Bytes }
import json
import random
import ../expiring { ExpiringMap, Lapsed, Unsavable }
import ../internal/entries { Id }
import ../internal/snapshots
import ./helpers { at }

data Session is Bytes { name: Text, preferences: json.Tree }

type Sessions = ExpiringMap<Text, Session>

fn plain_session(name: Str) -> Session {
  Session { name, preferences: json.decode<json.Tree>(`{}`) }
}

// Eve's theme is accepted as JSON by itself, and is one level deeper among her preferences.
fn eves_session(brackets: Size) -> Session {
  var session = plain_session("Eve")
  theme = json.decode<json.Tree>("[".repeat(brackets) + "]".repeat(brackets))
  expect session.preferences.put("theme", theme)
  session
}

fn sessions_with(eve: Session, deadline: Moment? = none) -> Sessions {
  var map = Sessions.new()
  map.put("ann", plain_session("Ann"), at(0))
  map.put("bo", plain_session("Bo"), at(0))
  map.put("eve", eve, at(0), deadline)
  map
}

test "JSON that's too deep to read back fails the save, until its entry is removed" {
  var map = sessions_with(eves_session(100))
  expect map.save() fails Unsavable { key: "eve" }
  expect ["ann", "bo", "eve"].all(key => map.has(key, at(0)))
  map.remove("eve", at(0))
  expect Sessions.restore(map.save()).keys(at(0)) == ["ann", "bo"]
}

test "the deepest JSON that reads back is saved" {
  map = Sessions.restore(sessions_with(eves_session(99)).save())
  expect map.keys(at(0)) == ["ann", "bo", "eve"] and map.get("eve", at(0)) == eves_session(99)
}

test "a lapsed entry that can't be read back fails the save, until it's swept" {
  var map = sessions_with(eves_session(100), deadline: at(5))
  expect map.touch("ann", at(10))
  expect map.save() fails Unsavable { key: "eve" }
  expect map.sweep(at(10), 10).lapsed
    == [Lapsed { key: "eve", value: eves_session(100), reason: :deadline, at: at(5) }]
  expect Sessions.restore(map.save()).keys(at(10)) == ["ann", "bo"]
}

test "a lapsed entry that can't be read back fails the save even if its key has been reused" {
  var deep = json.Tree.null
  for _ in 0..101 { deep = :list([deep]) }
  var map = ExpiringMap<Text, json.Tree>.new()
  map.put("eve", deep, at(0), deadline: at(5))
  map.put("eve", :null, at(10))
  expect map.save() fails Unsavable { key: "eve" }
  expect map.sweep(at(10), 10).lapsed
    == [Lapsed { key: "eve", value: deep, reason: :deadline, at: at(5) }]
  expect ExpiringMap<Text, json.Tree>.restore(map.save()).get("eve", at(10)) == json.Tree.null
}

type Nest = core | around(Nest)
Nest is Bytes

test "a value that's nested too deeply to read back fails the save, and not the restore" {
  var map = ExpiringMap<Int, Nest>.new(), nest = Nest.core
  for depth in 0..300 {
    map.put(0, nest, at(0))
    snapshot = map.save() catch _ {
      expect depth == 256
      return
    }

    expect ExpiringMap<Int, Nest>.restore(snapshot).get(0, at(0)) == nest
    nest = :around(nest)
  }

  panic("no save failed")
}

test "the message of a failed save shows no key or value" {
  _ = sessions_with(eves_session(100)).save() catch problem {
    expect "{problem}" == "an entry can't be saved, since the snapshot couldn't be restored"
    return
  }

  panic("the save succeeded")
}

// No reader accepts a blank one, though a caller can make it.
type Login { name: Text }

Login is StandIn {
  fn stand_in(self) -> Text { @name }
  fn from_stand_in(take name: Text) -> Login? {
    if name == "" { none } else { Login { name } }
  }
}

test "a removed key that can't be read back fails the save, until its dependents are swept" {
  blank = Login { name: "" }
  var map = ExpiringMap<Login, Int>.new()
  map.put(blank, 1, at(0))
  map.put_dependent(Login { name: "guest" }, 2, at(0), [blank])
  map.remove(blank, at(0))
  expect map.save() fails Unsavable { key: Login { name: "" } }
  expect map.sweep(at(0), 10).lapsed.size == 1
  expect ExpiringMap<Login, Int>.restore(map.save()).keys(at(0)).is_empty()
}

data Tab { user: Text, tab: Int = 0 }
Tab is Bytes { skip tab }

type Tabs = ExpiringMap<Tab, Int>

fn tab(user: Str, number: Int) -> Tab { Tab { user, tab: number } }

test "two live keys that read back as one fail the save, until one is removed" {
  var map = Tabs.new()
  map.put(tab("ann", 1), 1, at(0))
  map.put(tab("ann", 2), 2, at(0))
  map.put(tab("bo", 1), 3, at(0))
  expect map.save() fails Unsavable { key: Tab { user: "ann", tab: 1 | 2 } }
  map.remove(tab("ann", 1), at(0))
  map = Tabs.restore(map.save())
  expect map.keys(at(0)) == [tab("ann", 0), tab("bo", 0)]
  expect map.get(tab("ann", 0), at(0)) == 2 and map.get(tab("bo", 0), at(0)) == 3
}

test "of two keys that read back as one, a failed save gives the one that was put later" {
  var map = Tabs.new()
  map.put(tab("ann", 1), 1, at(0))
  map.put(tab("ann", 2), 2, at(0))
  expect map.save() fails Unsavable { key: Tab { user: "ann", tab: 2 } }
  map.put(tab("ann", 1), 3, at(0))
  expect map.save() fails Unsavable { key: Tab { user: "ann", tab: 1 } }
}

test "a lapsed key may read back as a later one" {
  var map = Tabs.new()
  map.put(tab("ann", 1), 1, at(0), deadline: at(5))
  map.put(tab("ann", 2), 2, at(0))
  map.put(tab("bo", 1), 3, at(10))
  map = Tabs.restore(map.save())
  expect map.get(tab("ann", 0), at(10)) == 2
  expect map.sweep(at(10), 10).lapsed
    == [Lapsed { key: tab("ann", 0), value: 1, reason: :deadline, at: at(5) }]
}

test "a lapsed key that reads back as an earlier, live one fails the save, until it's swept" {
  var map = Tabs.new()
  map.put(tab("ann", 1), 1, at(0))
  map.put(tab("ann", 2), 2, at(0), deadline: at(5))
  map.put(tab("bo", 1), 3, at(10))
  expect map.save() fails Unsavable { key: Tab { user: "ann", tab: 2 } }
  expect map.sweep(at(10), 10).lapsed.size == 1
  expect Tabs.restore(map.save()).get(tab("ann", 0), at(10)) == 1
}

// The tests from here on draw their maps. These are the ways in which a key or a value can fail to
// read back.
type Flaw = too_deep_to_write | too_deep_to_read | refused_by_its_reader

// `tab` isn't written, so different keys may read back as one.
type Item { name: Int, tab: Int, flaw: Flaw? }

data WrittenItem is Bytes { name: Int, nest: Nest, tree: json.Tree, is_refused: Bool }

Item is StandIn {
  fn stand_in(self) -> WrittenItem {
    var nest = Nest.core, tree = json.Tree.null
    if @flaw == :too_deep_to_write {
      for _ in 0..300 { nest = :around(nest) }
    }

    if @flaw == :too_deep_to_read {
      for _ in 0..101 { tree = :list([tree]) }
    }

    WrittenItem { name: @name, nest, tree, is_refused: @flaw == :refused_by_its_reader }
  }

  fn from_stand_in(take written: WrittenItem) -> Item? {
    if written.is_refused { none } else { Item { name: written.name, tab: 0, flaw: none } }
  }
}

type Items = ExpiringMap<Item, Item>

fn random_item(edit rng: random.Rng) -> Item {
  Item { name: rng.below(4), tab: rng.below(2), flaw: Flaw.all.get(rng.below(45)) }
}

// Returns a map that may have live, lapsed and removed entries, and keys that were reused.
fn random_items(edit rng: random.Rng) -> Items {
  var map = Items.new()
  for minute in 0..rng.below(12) {
    now = at(minute)
    keys = map.keys(now)
    depends_on = keys.filter(_ => rng.below(3) == 0)
    key = random_item(edit rng)
    deadline: Moment? = if rng.below(3) == 0 { now + rng.below(4) * 1m } else { none }
    match rng.below(6) {
      0 => if rng.choice(keys) is some(live) { map.remove(live, now) }
      1 => _ = map.sweep(now, 1)
      else => _ = map.put_dependent(key, random_item(edit rng), now, depends_on, deadline) catch _ {
        none
      }
    }
  }

  map
}

// Writes all that the map holds, and returns the bytes if `restore` accepts them.
fn restorable_snapshot(map: Items) -> List<u8>? {
  departed = map.dependents.departed_parents()
  snapshot = snapshots.forge(map.latest, departed, map.entries.by_id) catch _ { return none }
  _ = Items.restore(snapshot) catch _ { return none }
  snapshot
}

// Whether an entry's key reads back as that of an older one that's live.
fn clashes(map: Items, id: Id) -> Bool {
  map.entries.by_id.any((older, entry) => {
    var visited = Set<Id>()
    older < id
      and entry.key.name == map.entries.by_id[id].key.name
      and map.entries.add_if_live(older, map.time(at(0)), edit visited)
  })
}

// Whether `key` is that of an entry, held or departed, that no snapshot of the map could have.
fn is_at_fault(map: Items, key: Item) -> Bool {
  map.entries.by_id.any((id, entry) => {
    entry.key == key and (key.flaw is not none or entry.value.flaw is not none or clashes(map, id))
  })
    or map.dependents.departed_parents()
      .any((_, departure) => { departure.key == key and key.flaw is not none })
}

// Returns whether the save succeeded.
fn check_save(seed: u64) -> Bool {
  var rng = random.new(seed)
  map = random_items(edit rng)
  snapshot = map.save() catch problem {
    expect restorable_snapshot(map) is none and is_at_fault(map, problem.key)
    return false
  }

  expect restorable_snapshot(map) == snapshot
  true
}

test "a save succeeds exactly when its snapshot can be restored, whatever the keys and values" {
  var saved = 0
  for seed in 0..3000 {
    if check_save(u64(seed)) { saved += 1 }
  }

  // Both outcomes have to be common, or this would show little.
  expect 1000 < saved < 2000
}

test "a save of a map from any seed succeeds exactly when its snapshot can be restored" (
  seed: u64,
) {
  _ = check_save(seed)
}
