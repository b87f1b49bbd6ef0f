import random

// With up to 64 ids, the tree is several levels deep, and with 2 it's often empty.
test "the first end is the earliest, after any puts and removals" {
  ids = each(2, 8, 64)
  var rng = random.new(u64(each(0..10))), ends = Ends.new(), plain = Map<Id, Moment>()
  for _ in 0..1000 {
    id = rng.below(ids)
    if rng.below(3) == 0 {
      ends.remove(id)
      plain.swap_remove(id)
    } else {
      end = Moment.from_seconds(rng.below(100))
      ends.put(id, end)
      plain[id] = end
    }

    expect ends.by_id == plain and ends.first() == plain.values().min()
  }
}
