# Reviews

## 2027-01-06, at 7fcfa73: no bug found
I read the code and its claims, and tried the package from callers that aren't committed.
- **Types.** I put, restarted, touched, cleared and swept with odd text, the extreme Ints, optional
  keys and values, floats, `()`, records and a 20 MB value. I released two programs that add the
  package, one with `must only panic explicitly` and values that can't be copied.
- **Snapshots.** I tried one cut at each byte, with each bit flipped, twice over, and as a key and a
  value in another map, and versioned records inside lists, tuples and maps.
- **Times.** I tried ties with a clear, a clock that steps back or runs fast, and the longest and
  most negative idle allowances.
- **Size.** Clearing a million entries took under 0.6 s as a chain with a sweep due, under one
  parent, with lists of a million dependencies, or with keys that differ only in their high bits.
  A restart with a million lapsed entries under one key took 1 s.

### For the owner to decide
I saw each of these. None counts as a bug, since README.md or NOTES.md allows it, but each could
hurt a user. The first two matter most. Times are in minutes.

1. **After a clear, a new snapshot can still hold old tokens.** At 0, put "TOKEN", and "INVITE",
   which depends on it and has a deadline of 5. A clear at 10 returns "TOKEN", and a snapshot that's
   saved then has both keys in plain text, until "INVITE" is swept. No lookup finds either. The
   ticket says that a clear "empties the map". This is the open question in NOTES.md.
2. **`save` can succeed with a snapshot that `restore` refuses whole.** Use the key
   `Tab { user: Text, tab: Int = 0 }` with `skip tab`, and put two live keys that differ only in
   `tab`. Restoring fails with `:damaged`, so every entry is lost, and the user only learns that
   after the restart. An `upgrade` that lowers the keys "Ann" and "ann" does the same. The ticket
   asked only for keys that read back. Should `save` fail instead, where it can tell?
3. **Work on a long chain is quadratic, even if no time passes.** Each depends on the one before,
   and there's no sweep between the calls. A first put of 20,000 takes 9 ms. Putting the same chain
   again takes 17 s, and 69 s for 40,000, so about 7 minutes for the ticket's 100,000, which I
   didn't run. Putting 20,000 after a clear that left one unrelated lapsed entry takes 8 s.
4. **A session that a lookup called lapsed can come back.** At 0, put "s" with an idle allowance of
   30. It's absent at 30. If the clock steps back to 29, a touch succeeds, and it's found at 58.
5. **A clear from a fast clock holds the time there, even in an empty map.** Clear at 600, and
   restart. At 0, a new entry with a deadline of 10 is never found, and one that may idle for 30 is
   still found at 629.
6. **One flipped bit can extend a deadline unnoticed.** For a map with one entry and a deadline of
   10, 57 of the snapshot's 424 one-bit changes were accepted, and after 22 it was found at 10.
7. **A reason can name an entry that was cleared.** Put "a", "b", and "c", which depends on both. At
   10, remove "b" and then clear. The sweep says that "c" lost "a", though removing "b" ended it.
8. **A sweep with a limit of 1 can pause.** It took 42 ms and 217 ms for two entries that each
   listed a million dependencies.

## 2027-01-06, at 98d6d81: one bug found
I looked where the review above didn't, from callers that aren't committed.
- **Values.** I saved JSON trees, raw JSON, records that contain themselves, UUIDs, sets and boxes.
  Values with a cleanup were each closed once, through a replacement, a refusal, a clear and a sweep.
- **Releases.** I added, versioned and rolled back a user's saved fields. The code from before
  `clear` writes the same bytes, and gives the same answers from them, at 30 points of a random run.
- **Forged snapshots.** Huge counts, a million levels of nesting, a repeated id and bad UTF-8 were
  refused at once. 300,000 ids, in reverse or differing only in their high bits, restored in 0.15 s.
- **Long runs.** Over 35 million puts with regular sweeps, as many values came back, memory stayed
  at 13 MB, and no sweep of 100 took 0.2 ms. With 20 tasks sharing a map, times that arrived out of
  order, clears and restarts, each of 40,000 values came back once.
- **Targets.** The 76 tests also pass as JavaScript, as Wasm and optimized.

### Bug
**One deeply nested JSON value gets past `save`, and then no entry can be restored.**
- **Input.** Use README.md's `load_sessions`, with `data Session { user: Text, prefs: json.Tree }`
  and the same line for `Bytes`. Ann and Bo have ordinary sessions. Eve sends 100 `[` and then 100
  `]`, which `json.decode<json.Tree>` accepts. The program stores that in her `prefs`, an empty
  object, with `prefs.put("theme", sent)`, so it's 101 levels deep. It puts her session, calls
  `io.save("sessions.bin", sessions.save())`, and restarts.
- **Right answer.** Either all three sessions come back, or `save` fails with `TooDeep` and the last
  good file stays. README.md gives `TooDeep` for "a value that's nested deeper than `bytes` can
  read", and tests/restart.tests says that such a value "fails the save, and not the restore".
- **What it did.** In a released program, `save` succeeded and the good file was replaced. Each
  later start ended with "the snapshot is damaged". So 200 bytes from one visitor lose everyone's
  sessions and their cleanup, with no warning. A bare `json.Tree` value does the same. Trees of up
  to 100 levels restore, and at every depth from 101 to 399 `save` succeeded and `restore` failed.
- **Why I count it, unlike gap 2 above.** The snapshot ticket and README.md's proofs ask only for
  values that read back. But this is a standard type, the user wrote no `skip` or `upgrade`, and
  depth is the one thing that README.md says `save` catches.

### For the owner to decide
I saw each of these too, and none counts as a bug. The numbers go on from the list above.

9. **Lookups can be slow with no long chain.** Put 20,000 members, one entry that depends on them
   all, and 20,000 that depend on that one. Looking up the last 20,000 takes under 1 ms, but 12 s
   once one unrelated entry has lapsed and isn't swept. README.md describes the walk, but only
   advises keeping up with sweeps "if your chains are thousands of entries long". These are three.
10. **A snapshot of other types isn't always refused.** One saved with the Int value 3 restores as a
    map of Durations, with the value 3 µs. `stet accept` had been run, and the build gave no warning.
11. **A large map is still slow to copy after a clear.** Put a million entries and clear them.
    Copying the empty map and putting one entry then takes 1.4 ms, against under 1 µs once it has
    been saved and restored. That would matter in `shared_state`, which copies on each change.
