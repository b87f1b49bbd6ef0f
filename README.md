# expiring
A Stet package: a map whose entries lapse at a fixed deadline, after idleness, or along with the entries they depend on. Lookups treat a lapsed entry as absent straight away, and sweeps hand lapsed entries back, a limited number at a time. It never reads a clock, so you pass the time to each call.

Add it to your program with `stet add PATH_TO_THIS_FOLDER local/expiring`.

```stet
import local/expiring { ExpiringMap }

fn main() {
  var grants = ExpiringMap<Text, Text>.new()
  start = Clock.now()
  grants.put("session", "Ann", start, deadline: start + 8h, idle: 30m)
  grants.put_dependent("invitation", "Cy", start, depends_on: ["session"])

  if grants.touch("session", start + 20m) { Console.print("Ann is still here") }
  Console.print(grants.get("invitation", start + 49m) else "gone")  // Cy
  Console.print(grants.get("invitation", start + 50m) else "gone")  // gone

  // Sweep again at `sweep.next`. It's the time that you passed if there's more to hand back.
  sweep = grants.sweep(start + 1h, limit: 100)
  for lapsed in sweep.lapsed {
    Console.print("{lapsed.key}: {lapsed.reason}")
  }
}
```

demo/main.stet is a longer example, with a loop that sweeps. Build it with `stet build demo/main.stet -o tmp/demo`, and run `tmp/demo`.

| Call | What it does |
|-|-|
| `put(key, value, now, deadline:, idle:)` | Stores a value, which lapses at whichever limit comes first. Both are optional. If the key had a live entry, that one is removed and its value returned. |
| `put_dependent(key, value, now, depends_on, deadline:, idle:)` | The same, for a value that also lapses when any entry in `depends_on` ends. Fails with `:absent(key)` if one isn't live, or `:circular(key)` if this very call would end it, for the first key that's at fault. |
| `get(key, now)`, `has(key, now)` | Look up a live entry. You can edit the value in place. Neither counts as a touch. |
| `keys(now)` | Lists the live keys, in the order that they were put. |
| `touch(key, now)` | Starts the idle allowance again. Returns false if there's no live entry. |
| `remove(key, now)` | Takes out a live entry and returns its value. |
| `clear(now)` | Removes all of the live entries at the same moment, and returns a `(key, value)` for each, in the order that they were put. One that depends on another is returned with the rest, and doesn't lapse. |
| `sweep(now, limit)` | Returns `lapsed`, which is up to `limit` entries, earliest first, and `next`, which is as for `next_sweep`. Each entry has its `key`, its `value`, the time `at` which it lapsed, and a `reason`: `:deadline`, `:idle` or `:dependency(key)`. |
| `next_sweep(now)` | Says when a sweep will next have something to hand back, or none if nothing is set to lapse. |
| `save()`, `ExpiringMap<K, V>.restore(snapshot)` | Turn a map into bytes, and back. `save` fails, with an entry's key, if the bytes couldn't be restored. See "Saving and restoring". |

- An entry has lapsed at its deadline, and not just after it.
- Removing or replacing an entry makes its dependents lapse. To change only a value, edit it through `get`.
- A put or a removal can bring the next sweep forward, so ask `next_sweep` again after one.
- A refused `put_dependent` drops its value.
- A lapsed entry takes memory until it's swept. A clear doesn't return or drop one, so keep sweeping after a clear.
- The map's time never goes backward. It moves with each put that isn't refused, each touch, removal and clear, and to the lapse of each entry that's handed back. An earlier time counts as the map's. A lookup doesn't move it, so if your clock steps back, an entry that a lookup took for lapsed can be found again.
- **One call with a time in the future can hold the map's time there** until your clock catches up, even over a restart, since a snapshot keeps that time. Meanwhile nothing idles out, and an entry whose deadline is before that time lapses at once. So always pass the real time.

## Saving and restoring
`save` returns a snapshot as bytes, which you store where you like. It leaves the map as it was, and needs no sweep first.

```stet
import bytes { Bytes }
import io
import local/expiring { ExpiringMap }

// `is_saved` lets you give this record a new version later.
data Session { user: Text }
Session is Bytes { is_saved = true }

type Sessions = ExpiringMap<Text, Session>

fn load_sessions() -> Sessions {
  snapshot = io.read("sessions.bin") catch e {
    if e.reason is :missing { return Sessions.new() }
    fail e
  }

  Sessions.restore(snapshot)  // This fails with :damaged or :unknown_version(n).
}

fn main() {
  var sessions = load_sessions()
  if not sessions.touch("token", Clock.now()) {
    Console.print("Ann signs in")
    sessions.put("token", Session { user: "Ann" }, Clock.now(), idle: 30m)
  }

  io.save("sessions.bin", sessions.save())  // If `save` fails, the last good file stays.
}
```

- **A snapshot holds the keys, which may be secret,** and the values, with no encryption. That includes lapsed entries, and the key of a removed entry whose dependents haven't been swept. Store it as you would the secrets themselves.
- **A snapshot knows nothing of what came after it.** An entry that was removed later comes back, such as a session that was signed out. One that was handed back later is handed back again, so make your cleanup safe to repeat.
- **Save again after a clear,** since a snapshot from before it brings the entries back.
- Restoring isn't a touch, so the time that the program was down counts as idleness. It hands nothing back. What has lapsed is absent at once, and your usual sweeps hand it back with its true time and reason.
- Keys and values are written with Stet's `bytes`, so a record of your own needs a line for `Bytes`, and a field that it skips isn't saved. A map of other values, such as connections, works as usual, but a call of `save` on it doesn't compile.
- **`save` fails if your program couldn't restore the snapshot,** so you never replace a good one with it. That happens if a key or a value can't be read back, such as a `json.Tree` that's over 100 levels deep, or if a live entry's key and a later one's read back as one, as through a skipped field. An entry that's waiting for a sweep counts too. The failure is an `Unsavable`, whose `key` is that of one entry at fault, and whose message shows no key or value. Sweep all that's due and save again, and if you get the same key, remove it. The sweep comes first, since the fault may be in a lapsed entry whose key you've reused.
- **A save can't know how a later release of your program will read its keys** and values. If an `upgrade` or a newly skipped field makes two keys read back as one, that release may refuse the whole snapshot as `:damaged`.
- `restore` fails with a `BadSnapshot`. `:unknown_version(n)` is for a version of the format that this release can't read. `:damaged` is for a snapshot that's cut short, isn't a snapshot, has keys or values that can't be read as your types, or contradicts itself, as NOTES.md lists. Neither message shows a key or a value.
- **A snapshot doesn't record the types of its keys and values.** `restore` accepts whatever can be read as the types that you ask for, with no warning. A snapshot that's saved with the Int 3 restores, in a map of Durations, as 3 µs.
- There's no checksum or signature, so a change that leaves a sound snapshot isn't noticed. Anyone who can write your snapshot can forge an entry.

## Costs
A lookup takes constant time. A put, a touch or a removal takes O(log n), however many entries depend on the one it's given. A sweep takes O(log n) for each entry that it hands back. Storing or taking out an entry adds a step for each key in its own `depends_on`, which takes O(log n) at worst. `keys` sorts all that's held, and a clear does that and then removes each live entry, however long the chains are and whether or not a sweep is due. Saving and restoring each take a step for each entry and dependency that's held, and a sort of the entries, however long the chains are and whether or not a sweep is due. A save reads back every key and value, so for a moment it holds a second copy of them.

In two cases a call also walks over all that some entries depend on, directly or not. A walk visits each entry and each dependency once, however many of the keys lead to it.
- While the map holds any entry that depends on one that has ended, by lapsing or being removed or replaced, a call walks from the key that it's given, and `put_dependent` also walks from the keys in `depends_on`. That cost goes with the number of ancestors, in a wide group as in a long chain, so keep up with sweeps if an entry has thousands. It applies when you put a chain again with no sweep, since replacing the first entry ends the rest, and the time then grows with the square of the chain's length. A lapsed entry that nothing depends on causes no walk.
- If `put_dependent` replaces an entry that has dependents, it walks from the keys in `depends_on`, to rule out a circle.

With a million Int keys, we measured about 0.03 µs for a lookup (0.2 µs if it walks over one dependency), 0.6 µs for a put, 1 µs for a touch, and 0.6 µs for each entry swept. Those are averages, like the costs above. At that size, a put that makes the tables grow takes about 15 ms, and a sweep in which the runtime gives memory back takes about 3 ms. Clearing that map takes about 0.8 s, saving it about 0.7 s and restoring it about 1 s, and its snapshot has about 40 bytes for each entry.

## What's proved
A history is any sequence of puts, edits through `get`, touches, removals, clears and sweeps, at any times. It may start from any map, including a restored one. Each rule goes by the map's time if that's later than the time you pass.

- `get` and `has` find the entry under a key exactly when it has reached neither its deadline nor its idle limit, and everything that it depends on is live. `keys` lists exactly the keys that they find, once each, in the order that they were put.
- Sweeps change no result. Each lookup, put, edit, touch, removal and clear gives the same answer, or the same refusal, as in a map that's never swept. That holds as long as no call's time goes back to before the lapse of an entry that has been handed back.
- No history carries an entry past its deadline or past anything it depends on, or revives one that had lapsed by the map's time. That holds even if its key, or a dependency's, is put again.
- If you keep sweeping at one time, with a limit above zero, `next_sweep` stops saying `now`.
- No stored value is lost or comes back twice. After any history and those sweeps, just one of these is true of it: `get` still finds it, a sweep handed it back, or a removal, a clear or a replacement returned it. An edit counts as one value replacing another.
- No live entry is handed back, and nothing but a sweep takes out a lapsed entry, even if its key is reused.
- A clear returns exactly the keys that `keys` would list, in that order, with the values that `get` would find. It takes out just those entries, as removed at the same moment, and moves the map's time as a removal does.
- After a clear and any history, a lookup at any time finds only entries that were put since the clear. If you then save and restore the map, lookups still find only keys that were put since. That's about lookups alone: until you've swept what had lapsed before the clear, the map and its snapshots still hold those entries, and the keys of cleared ones that they depended on.
- A sweep goes earliest first. Each entry comes with its own key and value, the first moment at which it had lapsed, and the reason that came then, however late the sweep is. On a tie that's the deadline, then idleness. `:dependency(key)` has the key of an entry in its own `depends_on` that ended at that moment.
- A sweep hands back no more entries than its limit, and stops short of that only if all that's left is live.
- `next_sweep` is exact, until the map is changed. It's never before `now`, a sweep at that time has something to hand back, and unless it's `now`, nothing lapses sooner. If it's none, nothing will lapse.
- `put_dependent` is refused exactly when a key in `depends_on` isn't live, or this very call would end it. It names the first such key, and changes nothing.
- If `save` succeeds, `restore` accepts its snapshot, whatever the types of the keys and values. `save` checks on every call that they read back and that no two keys clash, and the proof is that nothing else can go wrong.
- The restored map has the same time, and the same entries in the same order, live or lapsed, with the same keys, values, limits, last touches and dependencies. Each of them lapses at the same moment as it would have.
- After a restart, any history without sweeps gets the same answers and refusals as the saved map would have given, from `next_sweep` too.
- Whatever bytes it's given, `restore` ends without a panic, with an error or a map for which all of the above holds. If it can read the entries, it refuses them exactly when they have one of the contradictions in NOTES.md.

The proofs have these limits:
- They cover calls that return, so they leave out running out of memory or of ids. Only `restore` is proved not to panic otherwise. Other calls have internal checks that would panic if an index were wrong.
- They're for the Text and Int keys and values that this folder uses. The rules about histories and restarts are proved for Text keys with Int values, except that a snapshot is accepted, which is proved for any types.
- **With types of your own, a restored map is only the same as the saved one if each key and value reads back as it was written.** `save` and `restore` also run your code that reads them, such as a `where`, and can't stop that from panicking.

## What's only tested
None of the costs is proved. The map's test for whether it holds an entry that depends on one that has ended is proved exact, but that calls walk only then is tested.
- test/work.py counts the work of sweeps, lookups, touches, puts, one removal, clears, restarts, and a `put_dependent` that lists every key, in maps of 1,000 and 32,000 entries in five shapes. It also counts each call that takes a key while a lapsed entry with no dependents is waiting. It fails if the larger map takes over twice the work for each call, or for each key that's listed, cleared or saved.
- test/scale.stet runs maps of a million entries, checks their answers, and only prints their times.

tests/model.tests compares every call with a slow model that's written from the spec, which checks the claims' own definitions. Where the time goes back to before the lapse of an entry that has been handed back, only that test shows that moving the map's time is a sweep's one effect on later results. Values that can't be copied, and the messages of reasons and refusals, have example tests.

That a restored map's sweeps match the saved map's one for one, apart from ties, is only tested. The model test restarts the map at random points, and also starts from forged snapshots. Example tests cover a snapshot's size, other types of keys and values, which error bytes that can't be read get, and that the bytes of version 1 don't change.

That `save` fails only when `restore` would, and that the key it gives is at fault, is only tested, on drawn maps whose keys and values may not read back, or may clash.

slow/install.py adds the package to a new program, and releases and runs that. It takes a minute or two, so `stet test --scripts` leaves it out.
