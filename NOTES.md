# Notes

## Open questions about the spec
None.

## Rules that must always hold
1. A lookup finds my entry until the moment that it lapses, and never from then on.
2. What a lookup returns never depends on how often I sweep.
3. Touching an entry never carries it past its fixed deadline, or past anything it depends on.
4. Every lapsed entry is handed back exactly once, with the reason, even if I've reused its key.
   No live entry is ever handed back.
5. A sweep takes out no more entries than the limit that I give it, and does no work on the rest,
   however much has lapsed, and however large the map is.
6. If I sweep when I'm told to, and haven't changed the map since, no lapsed entry is kept waiting,
   and there's something to hand back.
7. A restored map answers any later calls as the saved map would have, apart from the choices among
   ties that are already free.
8. Whatever I give it to restore, I get an error or a map that keeps all of the map's rules, and
   never a crash.
9. After a clear, no lookup finds an entry that was put before it, even if the clock steps back, or
   I then save the map and restore it.
10. A clear returns each entry that was live exactly once, and no later call returns it again.
11. If a save succeeds, the same program can restore its snapshot, whatever my keys and values are.
12. A lapsed entry that has no dependencies and no dependents doesn't slow calls on other entries.

If the time goes backward, the first two each have an exception. An entry that only a lookup or a
refused put took for lapsed can be found again, and touched. Rule 2 doesn't cover a call from before
the lapse of an entry that has been handed back.

## Other rules
- A deadline that has passed, or an idle allowance of zero or less, is accepted. The entry lapses at
  once, and a sweep hands it back.
- A key may be listed more than once in `depends_on`, and the list may be empty.
- Touching an entry doesn't touch what it depends on. It does keep alive what depends on it.
- An entry that's cleared along with its dependency is returned by the clear, and doesn't lapse.
- No message of a reason, a refusal or a failure shows a key or a value, which may be secret.
- Two kinds of tie are free. Entries that lapse at the same moment are handed back in any order. If
  several of an entry's dependencies end at the same moment, its reason may name any of them, even
  one that a later call at that moment removed or cleared.
- A failed save gives the key of any one entry at fault. That may be a lapsed entry whose key has
  been reused, or one that was removed or swept and whose dependents haven't been swept yet.
- Two keys that read back as one fail a save only if the earlier entry is live. The failure gives
  the key that was put later.
- A snapshot of any other version is refused as an unknown version, whatever follows the version.

### Contradictions
A snapshot that can be read is refused as damaged if it contradicts itself in one of these ways:
- An entry depends on itself, on a later entry, or on one that the snapshot doesn't have. Every
  circle has such an entry.
- A live entry has a later entry under the same key.
- A touch or a removal is after the map's time.
- An entry that's recorded as gone is also held, or has nothing that depends on it.
