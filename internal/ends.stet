// Keeps a time for each of some entries, and says which time is earliest. It's several times
// quicker to change than a SortedMap, since nothing is put in order.

import ./entries { Id }

pub type Ends {
  pub readonly by_id: Map<Id, Moment>,
  // The positions in `by_id` form a tree, in which 2n + 1 and 2n + 2 are below n. This has the
  // earliest time at or below each position.
  earliest: List<Moment>,
}
  claim @earliest.size == @by_id.size
  claim every at in 0..@earliest.size { is_settled(@by_id, @earliest, at) }

pub fn Ends.new() -> Ends {
  claim result.by_id.is_empty()

  Ends { by_id: Map(), earliest: [] }
}

pub fn Ends.put(edit self, id: Id, end: Moment) {
  claim every other: Id {
    @by_id.get(other) == if other == id { some(end) } else { (old @by_id).get(other) }
  }

  at = @by_id.position_or_insert(id, end)
  if at < @earliest.size {
    @by_id.value_at(at) = end
    settle(@by_id, edit @earliest, at)
  } else {
    @earliest.push(end)
    settle(@by_id, edit @earliest, above(at))
  }
}

pub fn Ends.remove(edit self, id: Id) {
  claim every other: Id {
    @by_id.get(other) == if other == id { none } else { (old @by_id).get(other) }
  }

  // The last position goes, and its time moves into the gap.
  gap = @by_id.position(id) else return
  @by_id.swap_remove(id)
  _ = @earliest.pop()
  settle(@by_id, edit @earliest, gap)
  settle(@by_id, edit @earliest, above(@earliest.size))
}

pub fn Ends.first(self) -> Moment? {
  claim every _, end in @by_id { result is some(first) and first <= end }
  claim if result is some(first) {
    any _, end in @by_id { end == first }
  }

  prove every at in 0..@earliest.size { @earliest[0] <= @by_id.value_at(at) } by {
    none_is_before_the_top(self, at)
  }

  proof is_someones_time(self, 0)
  @earliest.first()
}

// The top is its own answer, since division rounds toward 0.
fn above(at: Size) -> Size { (at - 1) / 2 }

// Works out the earliest time at a position again, if there is one, and then at each above it until
// one stays the same.
fn settle(by_id: Map<Id, Moment>, edit earliest: [Moment], from: Size) {
  proved require earliest.size == by_id.size
  claim every at in 0..earliest.size {
    if at == from or is_settled(by_id, old earliest, at) { is_settled(by_id, earliest, at) }
  }

  var at: Int = from
  while at < earliest.size {
    invariant every other in 0..earliest.size {
      if other != at and (other == from or is_settled(by_id, old earliest, other)) {
        is_settled(by_id, earliest, other)
      }
    }

    decreases at

    own = by_id.value_at(at)
    time = min(own, min(earliest.get(2 * at + 1) else own, earliest.get(2 * at + 2) else own))
    if replace(edit earliest[at], time) == time or at == 0 { return }
    at = above(at)
  }
}

// Whether a position has the earliest of its own time and those just below it.
spec fn is_settled(by_id: Map<Id, Moment>, earliest: [Moment], at: Int) -> Bool {
  earliest.get(at) is some(time)
    and at < by_id.size
    and time <= by_id.value_at(at)
    and (if earliest.get(2 * at + 1) is some(left) { time <= left })
    and (if earliest.get(2 * at + 2) is some(right) { time <= right })
    and (time == by_id.value_at(at)
      or earliest.get(2 * at + 1) == time
      or earliest.get(2 * at + 2) == time)
}

proof fn none_is_before_the_top(ends: Ends, at: Int) {
  require 0 <= at < ends.earliest.size
  claim ends.earliest[0] <= ends.earliest[at]
  decreases at

  if at == 0 { return }
  none_is_before_the_top(ends, above(at))
}

proof fn is_someones_time(ends: Ends, at: Int) {
  claim if ends.earliest.get(at) is some(time) {
    any _, end in ends.by_id { end == time }
  }

  decreases ends.earliest.size - at

  if not (0 <= at < ends.earliest.size) { return }
  if 2 * at + 1 < ends.earliest.size { is_someones_time(ends, 2 * at + 1) }
  if 2 * at + 2 < ends.earliest.size { is_someones_time(ends, 2 * at + 2) }
}
