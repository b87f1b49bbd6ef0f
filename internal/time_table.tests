import random

// With up to 64 ids, the tree is several levels deep, and with 2 it's often empty.
test "the first time is the earliest, after any puts and removals" {
  ids = each(2, 8, 64)
  var rng = random.new(u64(each(0..10))), times = TimeTable.new(), plain = Map<Id, Moment>()
  for _ in 0..1000 {
    id = rng.below(ids)
    if rng.below(3) == 0 {
      times.remove(id)
      plain.swap_remove(id)
    } else {
      time = Moment.from_seconds(rng.below(100))
      times.put(id, time)
      plain[id] = time
    }

    expect times.by_id == plain and times.first() == plain.values().min()
  }
}
