# Notes

## Open questions about the spec
- **What if the time goes backward?** No map can keep lookups independent of sweeps then: a sweep
  gives away a value that lapsed at 10:00, which a lookup at 9:59 would have found. So the map remembers the latest
  time of a put, a touch, a removal or a lapse that it has handed back, and takes any earlier time to
  mean that one. Rule 2 holds in full as long as no call passes a time before such a lapse.
- **Does replacing an entry keep its dependents?** We say no, and they lapse. Otherwise whatever was
  granted to an old session would pass to a new one that has the same key.
- **Is an entry that's removed or replaced "lapsed"?** We say no. The call that ends it returns its
  value, and no sweep does. Its dependents do lapse.
- **Should a sweep's limit count dependencies too?** We say no, and it counts entries. So taking out
  one entry that lists a million dependencies takes a million steps, whatever the limit is.

## Rules that must always hold
1. A lookup finds my entry until the moment that it lapses, and never from then on.
2. What a lookup returns never depends on how often I sweep.
3. Touching an entry never carries it past its fixed deadline, or past anything it depends on.
4. Every lapsed entry is handed back exactly once, with the reason, even if I've reused its key.
   No live entry is ever handed back.
5. A sweep does no more than the limit that I give it, however much has lapsed, and however large
   the map is.
6. If I sweep when I'm told to, no lapsed entry is kept waiting, and there's something to hand back.

## Other rules
- Touching an entry doesn't touch what it depends on. It does keep alive what depends on it.
- A deadline that has passed, or an idle allowance of zero or less, is accepted. The entry lapses at
  once, and a sweep hands it back.
- The reason is whatever came first, however late the sweep is. On a tie the deadline comes first,
  then idleness, then a dependency. If several dependencies end together, any one may be named.
- Entries that lapse at the same moment are handed back in no particular order.
- A key may be listed more than once in `depends_on`, and the list may be empty.
- A refused `put_dependent` drops its value, and its message leaves out the key, which may be secret.
- A lookup only reads, so it doesn't move the map's time. If the caller's clock steps back before
  anything else is called, an entry that a lookup took for lapsed can be found again.
