# Reviews

## 2027-01-06, at 7fcfa73: no bug found
I read the code and its claims, and tried the package from callers that aren't committed.
- **Types.** I put, restarted, touched, cleared and swept with odd text, the extreme Ints, optional
  keys and values, floats, `()`, records and a 20 MB value. I released two programs that add the
  package, one with `must only panic explicitly` and values that can't be copied.
- **Snapshots.** I tried one cut at each byte, with each bit flipped, twice over, and as a key and a
  value in another map, and versioned records inside lists, tuples and maps.
- **Times.** I tried ties with a clear, a clock that steps back or runs fast, and the longest and
  most negative idle allowances.
- **Size.** Clearing a million entries took under 0.6 s as a chain with a sweep due, under one
  parent, with lists of a million dependencies, or with keys that differ only in their high bits.
  A restart with a million lapsed entries under one key took 1 s.

### For the owner to decide
I saw each of these. None counts as a bug, since README.md or NOTES.md allows it, but each could
hurt a user. The first two matter most. Times are in minutes.

1. **After a clear, a new snapshot can still hold old tokens.** At 0, put "TOKEN", and "INVITE",
   which depends on it and has a deadline of 5. A clear at 10 returns "TOKEN", and a snapshot that's
   saved then has both keys in plain text, until "INVITE" is swept. No lookup finds either. The
   ticket says that a clear "empties the map". This is the open question in NOTES.md.
2. **`save` can succeed with a snapshot that `restore` refuses whole.** Use the key
   `Tab { user: Text, tab: Int = 0 }` with `skip tab`, and put two live keys that differ only in
   `tab`. Restoring fails with `:damaged`, so every entry is lost, and the user only learns that
   after the restart. An `upgrade` that lowers the keys "Ann" and "ann" does the same. The ticket
   asked only for keys that read back. Should `save` fail instead, where it can tell?
3. **Work on a long chain is quadratic, even if no time passes.** Each depends on the one before,
   and there's no sweep between the calls. A first put of 20,000 takes 9 ms. Putting the same chain
   again takes 17 s, and 69 s for 40,000, so about 7 minutes for the ticket's 100,000, which I
   didn't run. Putting 20,000 after a clear that left one unrelated lapsed entry takes 8 s.
4. **A session that a lookup called lapsed can come back.** At 0, put "s" with an idle allowance of
   30. It's absent at 30. If the clock steps back to 29, a touch succeeds, and it's found at 58.
5. **A clear from a fast clock holds the time there, even in an empty map.** Clear at 600, and
   restart. At 0, a new entry with a deadline of 10 is never found, and one that may idle for 30 is
   still found at 629.
6. **One flipped bit can extend a deadline unnoticed.** For a map with one entry and a deadline of
   10, 57 of the snapshot's 424 one-bit changes were accepted, and after 22 it was found at 10.
7. **A reason can name an entry that was cleared.** Put "a", "b", and "c", which depends on both. At
   10, remove "b" and then clear. The sweep says that "c" lost "a", though removing "b" ended it.
8. **A sweep with a limit of 1 can pause.** It took 42 ms and 217 ms for two entries that each
   listed a million dependencies.
