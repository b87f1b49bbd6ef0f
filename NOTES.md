# Notes

## Open questions about the spec
None.

## Rules that must always hold
1. A lookup finds my entry until the moment that it lapses, and never from then on.
2. What a lookup returns never depends on how often I sweep.
3. Touching an entry never carries it past its fixed deadline, or past anything it depends on.
4. Every lapsed entry is handed back exactly once, with the reason, even if I've reused its key.
   No live entry is ever handed back.
5. A sweep takes out no more entries than the limit that I give it, and does no work on the rest,
   however much has lapsed, and however large the map is.
6. If I sweep when I'm told to, and haven't changed the map since, no lapsed entry is kept waiting,
   and there's something to hand back.
7. A restored map answers any later calls as the saved map would have, apart from the choices among
   ties that are already free.
8. Whatever I give it to restore, I get an error or a map that keeps all of the map's rules, and
   never a crash.
9. After a clear, no lookup finds an entry that was put before it, even if the clock steps back, or
   I then save the map and restore it.
10. A clear returns each entry that was live exactly once, and no later call returns it again.
11. If a save succeeds, the same program can restore its snapshot, whatever my keys and values are.
12. A lapsed entry that has no dependencies and no dependents doesn't slow calls on other entries.

Rules 1 and 2 each have an exception if the time goes backward, which is given below.

## Other rules
- The map remembers the latest time of a put, a touch, a removal, a clear or a lapse that it has
  handed back, and takes any earlier time to mean that one.
  - So one call with a time in the future holds the map's time there, even over a restart. After a
    put from a clock that's an hour fast, a new ten-minute invitation is never found, and a session
    that may idle for a minute lasts 61.
  - A lookup or a refused put doesn't move the map's time. If the time then steps back, an entry
    that they took for lapsed can be found again, and touched. That's the exception to rule 1.
  - Rule 2 doesn't cover a call from before the lapse of an entry that has been handed back.
- Replacing an entry makes its dependents lapse, so nothing that was granted to an old session
  passes to a new one under the same key.
- An entry that's removed or replaced hasn't lapsed. The call that ends it returns its value, and no
  sweep does. Its dependents do lapse.
- A sweep's limit counts entries, and not their dependencies. Taking out one entry that lists a
  million dependencies takes a million steps, whatever the limit is.
- A call may walk over all that its key depends on only while the map holds an entry that depends
  on one that has ended, or to rule out a circle. Clearing, saving and restoring never do.
- A refused `put_dependent` drops its value, which closes a value such as a connection.
- Touching an entry doesn't touch what it depends on. It does keep alive what depends on it.
- A deadline that has passed, or an idle allowance of zero or less, is accepted. The entry lapses at
  once, and a sweep hands it back.
- The reason is whatever came first, however late the sweep is. On a tie the deadline comes first,
  then idleness, then a dependency. If several dependencies end together, any one may be named.
- Entries that lapse at the same moment are handed back in no particular order.
- A key may be listed more than once in `depends_on`, and the list may be empty.
- The message of a reason, a refusal or a bad snapshot shows no key or value, which may be secret.

### Clearing
- A clear returns the key and the value of each live entry, in the order that they were put. It
  never fails, works for any values, and moves the map's time even if it returns nothing.
- Those entries count as removed, all at the same moment, so none of them lapses with another.
- An entry that had lapsed by then isn't returned. A sweep hands it back, with its true time and
  reason. If it lost a dependency at the very moment of the clear, that's a tie with any of its
  dependencies that were cleared, so one of those may be named.
- A new entry under an old key has nothing to do with the old entry, its limits or its dependents.
- A clear takes time roughly in proportion to the entries and dependencies that are held.

### Snapshots
- Saving leaves the map as it was, and needs no sweep. A snapshot's size goes with what's held.
- A save fails only if `restore` would refuse its snapshot, and gives the key of any one entry at
  fault. That may be the key of an entry that has already been removed or swept, which a snapshot
  holds until its dependents are swept too. Of two keys that read back as one, it's the later.
- Restoring keeps each entry's value, limits, last touch and dependencies exactly, and the order of
  the keys and the map's time. It isn't a touch, so time spent down counts as idleness.
- Restoring hands nothing back. What had lapsed, or lapses while the program is down, is absent at
  once, and waits for a sweep, which gives its true time and reason.
- A snapshot of any other version is refused as an unknown version, whatever follows the version.
- A snapshot is refused as damaged if it's cut short, has bytes left over, isn't a snapshot, has keys
  or values that can't be read as the types asked for, or contradicts itself in one of these ways:
  - An entry depends on itself, on a later entry, or on one that the snapshot doesn't have. Every
    circle has such an entry.
  - A live entry has a later entry under the same key.
  - A touch or a removal is after the map's time.
  - An entry that's recorded as gone is also held, or has nothing that depends on it.
- Any other change to a snapshot goes unnoticed, since there's no checksum.
