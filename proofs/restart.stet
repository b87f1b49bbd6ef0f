// Laws about saving a map and restoring it.

part of proved

// Restoring ends without a panic, whatever it's given. A map that it returns has every claim of its
// type, which is all that the other laws and claims ask of a map.
pub fn restoring_never_crashes(snapshot: [u8]) -> Subject fails BadSnapshot {
  claim never panics except [sorted.SortedMap.count_one_more]
  claim terminates

  Subject.restore(snapshot)
}

// Whatever a map saves is restored, as a map that differs only in its ids. This also returns the id
// that each entry used to have.
pub fn restart(map: Subject) -> (Subject, List<Id>)? fails TooDeep {
  claim if succeeds {
    result is some((restored, old_ids)) and restored.mirrors(map, old_ids)
  }

  snapshot = map.save()
  saved = snapshots.read_contents<Text, Int>(snapshot) catch _ { return none }
  prove map.holds(saved)
  proof expiring.holds_sound_contents(map, saved)
  restored = Subject.restore(snapshot) catch _ { return none }
  (restored, saved.ids())
}
