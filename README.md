# expiring
Sessions, invitations and sightings of nearby devices all stop being true after a while. This Stet package is a map that holds such things. An entry lapses at a fixed deadline, after it has been idle for too long, or when an entry that it depends on ends.

A lookup treats a lapsed entry as absent straight away. A sweep later hands it back to you, once, so that you can clean up after it. The map never reads a clock, so you pass the time to each call.

## Getting started
Add the package to your program with `stet add PATH_TO_THIS_FOLDER local/expiring`. Then put this in src/main.stet, and run it with `stet run`.

```stet
import local/expiring { ExpiringMap }

fn main() {
  var map = ExpiringMap<Text, Text>.new()
  start = Clock.now()
  map.put("session", "Ann", start, deadline: start + 8h, idle: 30m)
  map.put_dependent("invitation", "Cy", start, depends_on: ["session"])
  map.put("sighting", "Bo's phone", start, deadline: start + 5m)

  // A touch gives the session another 30 minutes, and the invitation lasts as long as it does.
  if map.touch("session", start + 20m) { Console.print("Ann is still here") }
  Console.print(map.get("invitation", start + 49m) else "gone")
  Console.print(map.get("invitation", start + 50m) else "gone")

  // A real program would sweep again at `sweep.next`.
  sweep = map.sweep(start + 1h, limit: 100)
  for lapsed in sweep.lapsed {
    Console.print("The {lapsed.key} {lapsed.reason}")
  }
}
```
```text
Ann is still here
Cy
gone
The sighting reached its deadline
The session was idle for too long
The invitation lost a dependency
```

demo/main.stet is a longer example, with a loop that sweeps. Run it from this folder with `stet run demo/main.stet`.

## Four warnings
**Always pass the real time.** The map's time never goes backward, so one call with a time in the future can hold it there until your clock catches up, even over a restart. Meanwhile nothing idles out, and an entry with an earlier deadline lapses at once.

**Keep sweeping, even after a clear.** A lapsed entry takes memory until it's swept, and can slow other calls (see "Costs"). A put or a removal can bring the next sweep forward, so ask `next_sweep` again after one.

**Guard a snapshot as you would the secrets in it.** It holds keys and values with no encryption, checksum or signature, so anyone who can write it can forge a session. It also holds the lapsed entries that you haven't swept, and the keys of any removed entries that those depended on.

**Restoring a snapshot undoes all that came after it.** A session that was signed out or cleared comes back, so save again after either. An entry may be handed back a second time, so make your cleanup safe to repeat.

## The calls
| Call | What it does |
|-|-|
| `put(key, value, now, deadline:, idle:)` | Stores a value, which lapses on reaching either limit. Both are optional. If the key had a live entry, this removes it and returns its value. |
| `put_dependent(key, value, now, depends_on, deadline:, idle:)` | Does the same for a value that also lapses when any entry in `depends_on` ends. It fails with `:absent(key)` if one isn't live, or `:circular(key)` if this very call would end it, and then drops the value. |
| `get(key, now)`, `has(key, now)` | Look up a live entry, without touching it. You can edit the value in place. |
| `keys(now)` | Lists the live keys, in the order that they were put. |
| `touch(key, now)` | Starts the idle allowance again, or returns false if there's no live entry. |
| `remove(key, now)` | Takes out a live entry and returns its value. |
| `clear(now)` | Removes all of the live entries at once, and returns each `(key, value)` in the order of `keys`. |
| `sweep(now, limit)` | Returns up to `limit` entries in `lapsed`, earliest first, and the time of the `next` sweep. Each has its `key`, its `value`, the time `at` which it lapsed, and a `reason`, which is `:deadline`, `:idle` or `:dependency(key)`. |
| `next_sweep(now)` | Says when a sweep will next have something to hand back. That's `now` if it already has, and none if nothing is set to lapse. |

Removing or replacing an entry makes its dependents lapse. To change only a value, edit it through `get`.

The map keeps the latest time of any put, touch, removal or clear, or of a lapse that it has handed back. An earlier time counts as that one. A lookup or a refused put doesn't move the map's time, so if your clock steps back, an entry that they took for lapsed can be found again.

## Saving and restoring
`save` returns a snapshot as bytes. It needs no sweep first, and leaves the map as it was. Keys and values are written with Stet's `bytes`, so a record of your own needs a line for `Bytes`. A map of other values, such as connections, works but can't be saved.

This program keeps its sessions in a file, which a new program isn't allowed to edit. So run `stet needs --fix` first, which adds `may edit sessions.bin` to your package.stet. Ann then signs in on the first run, and is remembered on the second.

```stet
import bytes { Bytes }
import io
import local/expiring { ExpiringMap }

// `is_saved` lets you give this record a new version later. Run `stet accept` before a release.
data Session { user: Text }
Session is Bytes { is_saved = true }

type Sessions = ExpiringMap<Text, Session>

fn load_sessions() -> Sessions {
  snapshot = io.read("sessions.bin") catch e {
    if e.reason is :missing { return Sessions.new() }
    fail e
  }

  Sessions.restore(snapshot)
}

fn main() {
  var sessions = load_sessions()
  if not sessions.touch("token", Clock.now()) {
    Console.print("Ann signs in")
    sessions.put("token", Session { user: "Ann" }, Clock.now(), idle: 30m)
  }

  io.save("sessions.bin", sessions.save())  // If `save` fails, the last good file stays.
}
```

The time that the program was down counts as idleness. Your usual sweeps hand back whatever lapsed meanwhile.

`save` fails if your program couldn't restore the snapshot. That happens when a key or a value can't be read back, such as JSON that's over 100 levels deep, or when two keys read back as one because of a skipped field. The failure is an `Unsavable` with the `key` of an entry at fault. Sweep all that's due and save again, and only remove that key if you get it a second time.

`restore` fails with a `BadSnapshot`. That's `:unknown_version(n)` for a format that this release can't read. It's `:damaged` if the bytes can't be read as a snapshot of your types, or have one of the contradictions that NOTES.md lists.

Take care when you change your types, since a snapshot doesn't record them. A saved Int of 3 restores as a Duration of 3 µs, with no warning. If a later release reads two saved keys as one, it may refuse the whole snapshot.

## Costs
| Call | How its time grows | With a million Int keys |
|-|-|-|
| A lookup | It's constant. | 0.03 µs |
| A put, a touch or a removal | It's O(log n), however many entries depend on this one. | 0.5 to 1 µs |
| A sweep | It's O(log n) for each entry handed back. | 0.6 µs for each |
| `keys`, a clear, a save or a restore | Each sorts the entries, and visits each entry and dependency. | Up to about 1 s |

Those are averages. At that size, a put that makes the tables grow takes about 15 ms, and a snapshot has about 40 bytes for each entry. A save briefly holds a second copy of every key and value. Storing or taking out an entry also takes a step for each key in its own `depends_on`, which a sweep's limit doesn't count.

**Calls slow down while any entry that has lost a dependency is waiting for a sweep.** A call that's given keys then walks over all that they depend on, directly or not, which matters if that's thousands of entries. For example, putting a long chain again with no sweep takes time that grows with the square of its length. `put_dependent` also walks when it replaces an entry that has dependents, to rule out a circle.

A large map is still slow to copy after a clear, until it's saved and restored. Once it has held a million entries, a copy takes 1 to 2 ms. That matters in `shared_state`, which copies on each change.

## What's proved
These rules hold after any sequence of calls, on a new map or a restored one. Each goes by the map's time, if that's later than the time you pass.

- A lookup finds an entry exactly when it has reached neither of its limits, and all that it depends on is live. `keys` lists just those entries, in order.
- No call carries an entry past its deadline or past anything it depends on, or revives one that had lapsed by the map's time.
- Sweeping changes no answer of a lookup, put, touch, removal or clear. That leaves out a call whose time is before the lapse of an entry that has already been handed back.
- No value is lost or comes back twice. Once you've swept all that's due, each one is still live, or was handed back, or was returned by a call that removed or replaced it.
- A sweep hands back only lapsed entries, earliest first. It never passes its limit, and stops short of it only when none is left. Each entry comes with its key, its value, its true time and its earliest reason. On a tie, the deadline comes first, and then idleness.
- `next_sweep` is exact until you change the map, and repeated sweeps with a limit above zero always catch up.
- `put_dependent` is refused exactly when the table of calls says so. It then names the first key at fault, and changes nothing.
- A clear returns exactly the live entries, and leaves the lapsed ones for a sweep. No lookup finds an earlier entry again, even if you then save and restore the map.
- If `save` succeeds, `restore` accepts its snapshot. `save` checks on every call that the keys and values read back and that no keys clash, and the proof shows that nothing else can go wrong.
- A restored map has the same time and entries as the saved one, and each entry lapses at the same moment. Until the next sweep, both maps give the same answer to every call but `save`.
- Whatever bytes it's given, `restore` ends without a panic, with an error or a map that keeps these rules. It refuses entries that it can read exactly when they contradict each other.

The proofs have three limits.
- Only `restore` is proved not to panic, and no proof covers running out of memory. For the other calls, the proofs say what happens if the call returns.
- The rules are proved for Text keys with Int values. One is proved for any types, which is that `restore` accepts what was saved.
- With your own types, a restored map matches the saved one only if each key and value reads back as it was written. Your own code that reads them could also panic.

## What's only tested
- The costs are only tested. test/work.py counts the work of calls on maps of 1,000 and 32,000 entries, and fails if the larger takes over twice as much for each call or key. test/scale.stet checks the answers of maps of a million entries, and prints their times.
- tests/model.tests compares every call with a slow model that's written from the spec. Only that shows that a restored map sweeps as the saved one would, apart from ties, and what a sweep changes when the time then goes back past a lapse.
- Tests on random maps show that `save` fails only when `restore` would, and gives a key that's at fault.
- Examples cover other types of keys and values, the messages, which error unreadable bytes get, and a snapshot's size and exact bytes.

## Working on the package
expiring.stet has the public calls, parts/ has the rest of the map, and internal/ has its indexes and snapshots. proved.stet states the laws about sequences of calls, and proofs/ has their lemmas. NOTES.md has the finer rules.

`stet test` runs the .tests files, most of which are in tests/, by subject. The folder test/ is separate because Stet looks there for the scripts that `stet test --scripts` runs. The scripts in slow/ try the package and this page's examples in new programs. They can take minutes, so run them by hand from this folder.
