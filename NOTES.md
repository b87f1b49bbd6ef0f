# Notes

## Open questions about the spec
- **What if the time goes backward?** The map remembers the latest time of a put, a touch, a removal
  or a lapse that it has handed back, and takes any earlier time to mean that one. That has three
  costs. A `MonotonicTime` would avoid them if it's read just before each call, but a deadline could
  then no longer be a date.
  - Rule 2 fails for a call from before the lapse of an entry that has been handed back. No map can
    keep it there: a sweep gives away a value that lapsed at 10:00, which a lookup at 9:59 would
    have found.
  - After one put from a clock that's an hour fast, the map's time stands still for an hour. A new
    ten-minute invitation is never found, and a session that may idle for a minute lasts 61.
  - Rule 1 fails if the time steps back after a lookup or a refused put, since those don't move the
    map's time. An entry that they took for lapsed can be found again, and touched. To prevent that,
    a lookup would have to edit the map.
- **Does replacing an entry keep its dependents?** We say no, and they lapse. Otherwise whatever was
  granted to an old session would pass to a new one that has the same key.
- **Is an entry that's removed or replaced "lapsed"?** We say no. The call that ends it returns its
  value, and no sweep does. Its dependents do lapse.
- **Should a sweep's limit count dependencies too?** We say no, and it counts entries. So taking out
  one entry that lists a million dependencies takes a million steps, whatever the limit is.
  Otherwise a sweep would sometimes have to hand back nothing, though something is due.
- **Must long chains stay fast while a sweep is due?** We say no. Any lapsed entry that's waiting
  makes each call walk over all that its key depends on. Building a chain of 32,000 then takes 13 s,
  where it otherwise takes 10 ms. Marking dependents as soon as their entry ends would avoid that,
  but one removal or touch could then take as long as the map is large.
- **Should a refused `put_dependent` give its value back?** We say no, and it's dropped, which closes
  a value such as a connection. Otherwise the failure would hold the value, and have its type.

## Rules that must always hold
1. A lookup finds my entry until the moment that it lapses, and never from then on.
2. What a lookup returns never depends on how often I sweep.
3. Touching an entry never carries it past its fixed deadline, or past anything it depends on.
4. Every lapsed entry is handed back exactly once, with the reason, even if I've reused its key.
   No live entry is ever handed back.
5. A sweep takes out no more entries than the limit that I give it, and does no work on the rest,
   however much has lapsed, and however large the map is.
6. If I sweep when I'm told to, and haven't changed the map since, no lapsed entry is kept waiting,
   and there's something to hand back.

## Other rules
- Touching an entry doesn't touch what it depends on. It does keep alive what depends on it.
- A deadline that has passed, or an idle allowance of zero or less, is accepted. The entry lapses at
  once, and a sweep hands it back.
- The reason is whatever came first, however late the sweep is. On a tie the deadline comes first,
  then idleness, then a dependency. If several dependencies end together, any one may be named.
- Entries that lapse at the same moment are handed back in no particular order.
- A key may be listed more than once in `depends_on`, and the list may be empty.
- The message of a reason or a refusal leaves out the key, which may be secret.
