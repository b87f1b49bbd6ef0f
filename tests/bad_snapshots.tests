// Gives `restore` snapshots that no map saved.

import codec
import expiring { BadSnapshot, ExpiringMap }
import ../internal/entries { Departure }
import ../internal/snapshots { Contents }
import ./helpers { Subject, at }

// The ids of the entries in `sample`.
const session = 0
const invitation = 1
const removed = 2
const orphan = 3
const unused = 4

// Has every part of the format. The map's time is 20.
fn sample() -> Subject {
  var map = Subject.new()
  map.put("s", 1, at(0), deadline: at(480), idle: 30m)
  expect map.touch("s", at(20))
  map.put_dependent("i", 2, at(20), ["s"])
  map.put("r", 3, at(20))
  map.put_dependent("o", 4, at(20), ["r", "s"])
  map.remove("r", at(20))
  map
}

fn restore_changed(change: fn(edit Contents<Text, Int>)) -> Subject {
  var contents = snapshots.read_contents<Text, Int>(sample().save())
  change(edit contents)
  Subject.restore(snapshots.forge(contents.latest, contents.departed, contents.held))
}

// Users have these bytes on disk. If this fails, the format needs a new version.
const sample_in_version_1 = [
  "6578706972696e67206d6170018336030fa03dd31b008c8647660084949179a0cea34ab14101",
  "4241734083920c894bd1731b00d2496b1c00209db4061b008c86470184949179a0cea34ab141",
  "02424169410083920c894bd173e0e01b008c86470384949179a0cea34ab1410442416f420200",
  "83920c894bd173e0e01b008c8647620282ad4279a01b008c8647424172",
].join("")

test "a snapshot of version 1 is still written and read" {
  expect codec.hex(sample().save()) == sample_in_version_1
  var map = Subject.restore(try codec.from_hex(sample_in_version_1))
  expect map.keys(at(0)) == ["s", "i"]
  expect map.sweep(at(600), 9) == sample().sweep(at(600), 9)
}

test "an empty snapshot, or half of one, is damaged" {
  whole = sample().save()
  expect Subject.restore(whole[..each(0, whole.size / 2)]) fails :damaged
}

test "a later version is told apart from damage" {
  var snapshot = sample().save()
  snapshot["expiring map".size] += 1
  expect Subject.restore(snapshot) fails :unknown_version(2)
}

test "a snapshot whose keys or values can't be read as the types asked for is damaged" {
  expect ExpiringMap<Int, Int>.restore(sample().save()) fails :damaged
  expect ExpiringMap<Text, Text>.restore(sample().save()) fails :damaged
}

test "a snapshot doesn't record its types, so what can be read as another type is accepted" {
  var map = Subject.new()
  map.put("n", 3, at(0))
  expect ExpiringMap<Text, Duration>.restore(map.save()).get("n", at(0)) == 3us
}

test "a circle of dependencies is damaged" {
  expect restore_changed(saved => saved.held[invitation].parents = [invitation]) fails :damaged
  expect restore_changed(saved => saved.held[session].parents = [invitation]) fails :damaged
}

test "a dependency on an entry that isn't in the snapshot is damaged" {
  expect restore_changed(saved => saved.held[invitation].parents = [unused]) fails :damaged
  expect restore_changed(saved => saved.held.swap_remove(session)) fails :damaged
  expect restore_changed(saved => saved.departed.swap_remove(removed)) fails :damaged
}

test "a live entry with a later one under its key is damaged, whether or not that one is live" {
  expect restore_changed(saved => saved.held[each(invitation, orphan)].key = "s") fails :damaged
}

test "a touch or a removal after the map's time is damaged" {
  late = at(20) + 1us
  expect restore_changed(saved => saved.held[session].timer.touched = late) fails :damaged
  expect restore_changed(saved => saved.departed[removed].at = late) fails :damaged
  expect restore_changed(saved => saved.latest = none) fails :damaged
}

test "an entry that's recorded as gone is damaged if it's held, or nothing depends on it" {
  departure = Departure { key: "s", at: at(20) }
  expect restore_changed(saved => saved.departed[each(session, unused)] = departure) fails :damaged
}

test "a snapshot can't make the map run out of ids" {
  var map = restore_changed(saved => {
    saved.held[Size.largest()] = saved.held.swap_remove(invitation) else panic("it's held")
  })

  map.put("new", 5, at(20))
  expect Subject.restore(map.save()).keys(at(20)) == ["s", "i", "new"]
}

test "whichever byte is changed, the result is an error or a map that works" {
  var snapshot = sample().save()
  position = each(0..snapshot.size)
  for byte in 0..256 {
    snapshot[position] = u8(byte)
    var map = Subject.restore(snapshot) catch _ { continue }
    keys = map.keys(at(20))
    expect keys.all(key => map.has(key, at(20))) and Set.of(keys).size == keys.size
    expect Subject.restore(map.save()).keys(at(20)) == keys
    for key in keys { map.remove(key, at(20)) }
    expect map.sweep(at(20), 9).next is none and map.keys(at(20)).is_empty()
  }
}

test "a bad snapshot's message shows no key or value" {
  problems: List<BadSnapshot> = [:unknown_version(2), :damaged]
  expect problems.map(problem => "{problem}") == [
    "the snapshot has version 2, and only 1 can be read",
    "the snapshot is damaged, or isn't of a map with these types of keys and values",
  ]
}
