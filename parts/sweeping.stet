// Picks the entry that a sweep hands back next, and says when and why it lapsed.

part of expiring

// Returns the earliest time at which an entry that's held lapses.
fn ExpiringMap.first_lapse(self) -> Moment? {
  orphaned_at = @dependents.first_orphaned_at()
  (end, _) = @entries.first_end() else return orphaned_at
  min(end, orphaned_at else end)
}

fn ExpiringMap.is_due(self, now: Moment) -> Bool { @first_lapse() is some(at) and at <= @time(now) }

// Takes out an entry that lapses first.
fn ExpiringMap.take_first(edit self, now: Moment) -> Lapsed<K, V> {
  proved require @is_due(now)
  claim @latest == (old self).time(result.at) and @handed_back.size == old @handed_back.size + 1
  claim @is_swept_from(old self) and @has_the_ends_of(old self)
  claim (old self).lasts_until(result.at)
  claim every held: V {
    (old @entries).count_of(held)
      == @entries.count_of(held) + if identical(result.value, held) { 1 } else { 0 }
  }

  claim (old self).is_reported_by(@handed_back[old @handed_back.size], result, old @time(now))

  (id, at, reason) = @first_to_lapse(now)

  // The map's time moves only as far as this lapse. If it moved to `now`, a sweep would change what
  // a call with an earlier time finds among the entries that are left.
  @advance(at)

  // The entry isn't live by then, so taking it out changes no lookup.
  proof is_live_until_it_ends(self, id, at)
  Entry { key, value, .. } = @take_out(id, at)
  @handed_back = proof_only(@handed_back + [id])
  prove every other: Id, later: Moment {
    @entries.lives(other, @time(later)) == (old @entries).lives(other, @time(later))
  } by {
    entries.stays_lapsed(old @entries, old @entries, id, @time(at), @time(later))
    entries.dropping_lapsed_changes_nothing(old @entries, @entries, other, @time(later))
  }

  proof keeps_all_ends(old self, self)
  proof entries.counts_differ_at(old @entries, @entries, id, id)
  Lapsed { key, value, reason, at }
}

// Picks an entry that lapses first, and says when and why. Going in order of time means that each
// entry is reached by its earliest reason, however late the sweep is. On a tie, timers go first.
fn ExpiringMap.first_to_lapse(self, now: Moment) -> (Id, Moment, Reason<K>) {
  proved require @is_due(now)
  claim @entries.by_id.get(result.0) is some(entry) and result.1 <= @time(now) and match result.2 {
    :deadline => entry.timer.deadline == result.1
    :idle => entry.timer.idle is some(idle) and entry.timer.touched + idle == result.1
    :dependency(_) => any parent in entry.parents { not @entries.by_id.has(parent) }
  }

  claim @ends_at(result.0, result.1) and @lasts_until(result.1)
  claim @is_first_reason(@entries.by_id[result.0], result.2, result.1)

  prove every id: Id, time: Moment {
    if @entries.by_id.has(id) and @has_ended(id, time) {
      @first_lapse() is some(first) and first <= time
    }
  } by {
    if @entries.by_id.has(id) { none_ends_early(self, id, time) }
  }

  if @entries.first_end() is some((at, id)) and at == @first_lapse() {
    // The panic can't happen. It stands in for a guard that a user's release fails to prove.
    prove @entries.by_id.has(id)
    entry = @entries.by_id.get(id) else panic("only an entry that's held has a timer")
    return (id, at, if entry.timer.deadline == at { :deadline } else { :idle })
  }

  orphan = @dependents.first_orphan() else panic("something is due")
  (orphan.id, orphan.at, :dependency(orphan.parent_key))
}
