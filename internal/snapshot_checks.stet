// Looks for the contradictions that NOTES.md lists, in a snapshot that could be read. Each check
// fails with an entry that's at fault.

part of snapshots

// Contents that have passed every check, and have been renumbered.
pub data Checked<K: Key + Owned, V: Owned> {
  contents: Contents<K, V>,
  // The live entry under each key that has one.
  live_ids: Map<K, Id>,
}

pub fn Contents.checked<K: Key + Copy + Owned, V: Owned>(take self) -> Checked<K, V> fails AtFault {
  claim succeeds == (old self).is_sound()
  claim if succeeds {
    result.is_valid() and result.contents.is_renumbered(old self, (old self).ids())
  }

  @check_departed_are_not_held()
  @check_parents_are_older()

  // Renumbering relies on those two checks, and the next one relies on ids with no gaps.
  contents = @renumbered()
  proof renumbering_keeps_soundness(contents, old self, (old self).ids())
  contents.check_departed_have_children()
  contents.check_nothing_is_in_the_future()
  live_ids = contents.check_live_ones_are_newest()
  Checked { contents, live_ids }
}

fn Contents.check_departed_are_not_held(self) fails AtFault {
  claim succeeds == every id, _ in @departed { not @held.has(id) }

  for id, _ in @departed {
    if @held.has(id) { fail AtFault { id } }
  }
}

// Each parent has to be an older entry of the snapshot, which rules out circles.
fn Contents.check_parents_are_older(self) fails AtFault {
  claim succeeds == every id, entry in @held {
    every parent in entry.parents { parent < id and @has(parent) }
  }

  for id, entry in @held {
    for parent in entry.parents {
      if parent >= id or not (@held.has(parent) or @departed.has(parent)) { fail AtFault { id } }
    }
  }
}

// A map forgets a departed entry as soon as nothing depends on it.
fn Contents.check_departed_have_children(self) fails AtFault {
  proved require @is_ordered() and @is_compact()
  claim succeeds == @needs_each_departed()

  var has_children = List.filled(@departed.size + @held.size, false)
  for _, entry in @held {
    invariant every id in 0..has_children.size {
      has_children[id] == any done, child in @held { not _rest.has(done) and child.parents.has(id) }
    }

    mark(edit has_children, entry.parents)
  }

  for id, _ in @departed {
    // The panic can't happen. It stands in for a guard that a user's release fails to prove.
    prove id < has_children.size
    is_needed = has_children.get(id) else panic("the ids have no gaps")
    if not is_needed { fail AtFault { id } }
  }
}

fn mark(edit marks: [Bool], ids: [Id]) {
  proved require every id in ids { id < marks.size }
  claim every id in 0..marks.size { marks[id] == ((old marks)[id] or ids.has(id)) }

  for id in ids { marks[id] = true }
}

// No touch or removal may be after the map's time. A map that has no time has had neither.
fn Contents.check_nothing_is_in_the_future(self) fails AtFault {
  claim succeeds == match @latest {
    some(time) => @has_nothing_after(time)
    none => @held.is_empty() and @departed.is_empty()
  }

  for id, entry in @held {
    if not @has_reached(entry.timer.touched) { fail AtFault { id } }
  }

  for id, departure in @departed {
    if not @has_reached(departure.at) { fail AtFault { id } }
  }
}

fn Contents.has_reached(self, time: Moment) -> Bool { @latest is some(latest) and time <= latest }

// No entry may have the key of an older, live one, which it would have replaced. This returns what
// it finds on the way, which is the live entry under each key that has one.
fn Contents.check_live_ones_are_newest<K: Key + Copy + Owned, V: Owned>(self) -> Map<K, Id>
    fails AtFault {
  claim fails == (@latest is some(time) and not @live_ones_are_newest(time))
  claim if succeeds { @has_live_ids(result) }

  time = @latest else return Map()
  var pass = OldestFirst.new(@held, time), ids = Map<K, Id>()
  while pass.next() is some(visit) {
    invariant every key, id in ids {
      id < pass.bound() and lives_in(@held, id, time) and @held[id].key == key
    }

    invariant every id, entry in @held {
      if id < pass.bound() and lives_in(@held, id, time) { ids.get(entry.key) == id }
    }

    invariant every newer, entry in @held {
      if newer < pass.bound() and ids.get(entry.key) is some(id) { newer <= id }
    }

    decreases pass.count_left()

    if ids.has(visit.key) { fail AtFault { id: visit.id } }
    if visit.is_live { ids[visit.key] = visit.id }
  }

  ids
}
