// Keeps a time for each of some entries, and says which time is earliest. It's several times
// quicker to change than a SortedMap, since nothing is put in order.

import ./entries { Id }

pub type TimeTable {
  pub readonly by_id: Map<Id, Moment>,
  // The positions in `by_id` form a tree, in which 2n + 1 and 2n + 2 are below n. This has the
  // earliest time at or below each position.
  earliest: List<Moment>,
}
  claim @earliest.size == @by_id.size
  claim every at in 0..@earliest.size { is_settled(@by_id, @earliest, at) }

pub fn TimeTable.new() -> TimeTable {
  claim result.by_id.is_empty()

  TimeTable { by_id: Map(), earliest: [] }
}

pub fn TimeTable.put(edit self, id: Id, time: Moment) {
  claim every other: Id {
    @by_id.get(other) == if other == id { some(time) } else { (old @by_id).get(other) }
  }

  at = @by_id.position_or_insert(id, time)
  if at < @earliest.size {
    @by_id.value_at(at) = time
    settle(@by_id, edit @earliest, at)
  } else {
    @earliest.push(time)
    settle(@by_id, edit @earliest, above(at))
  }
}

pub fn TimeTable.remove(edit self, id: Id) {
  claim every other: Id {
    @by_id.get(other) == if other == id { none } else { (old @by_id).get(other) }
  }

  // The last position goes, and its time moves into the gap.
  gap = @by_id.position(id) else return
  @by_id.swap_remove(id)
  _ = @earliest.pop()
  settle(@by_id, edit @earliest, gap)
  settle(@by_id, edit @earliest, above(@earliest.size))
}

pub fn TimeTable.first(self) -> Moment? {
  claim every _, time in @by_id { result is some(first) and first <= time }
  claim if result is some(first) {
    any _, time in @by_id { time == first }
  }

  prove every at in 0..@earliest.size { @earliest[0] <= @by_id.value_at(at) } by {
    none_is_before_the_top(self, at)
  }

  proof is_someones_time(self, 0)
  @earliest.first()
}

// The top is its own answer, since division rounds toward 0.
fn above(at: Size) -> Size { (at - 1) / 2 }

// Works out the earliest time at a position again, if there is one, and then at each above it until
// one stays the same.
fn settle(by_id: Map<Id, Moment>, edit earliest: [Moment], from: Size) {
  proved require earliest.size == by_id.size
  claim every at in 0..earliest.size {
    if at == from or is_settled(by_id, old earliest, at) { is_settled(by_id, earliest, at) }
  }

  var at: Int = from
  while at < earliest.size {
    invariant every other in 0..earliest.size {
      if other != at and (other == from or is_settled(by_id, old earliest, other)) {
        is_settled(by_id, earliest, other)
      }
    }

    decreases at

    own = by_id.value_at(at)
    time = min(own, min(earliest.get(2 * at + 1) else own, earliest.get(2 * at + 2) else own))
    if replace(edit earliest[at], time) == time or at == 0 { return }
    at = above(at)
  }
}

// Whether a position has the earliest of its own time and those just below it.
spec fn is_settled(by_id: Map<Id, Moment>, earliest: [Moment], at: Int) -> Bool {
  earliest.get(at) is some(time)
    and at < by_id.size
    and time <= by_id.value_at(at)
    and (if earliest.get(2 * at + 1) is some(left) { time <= left })
    and (if earliest.get(2 * at + 2) is some(right) { time <= right })
    and (time == by_id.value_at(at)
      or earliest.get(2 * at + 1) == time
      or earliest.get(2 * at + 2) == time)
}

proof fn none_is_before_the_top(times: TimeTable, at: Int) {
  require 0 <= at < times.earliest.size
  claim times.earliest[0] <= times.earliest[at]
  decreases at

  if at == 0 { return }
  none_is_before_the_top(times, above(at))
}

proof fn is_someones_time(times: TimeTable, at: Int) {
  claim if times.earliest.get(at) is some(time) {
    any _, own in times.by_id { own == time }
  }

  decreases times.earliest.size - at

  if not (0 <= at < times.earliest.size) { return }
  if 2 * at + 1 < times.earliest.size { is_someones_time(times, 2 * at + 1) }
  if 2 * at + 2 < times.earliest.size { is_someones_time(times, 2 * at + 2) }
}
