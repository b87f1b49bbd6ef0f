// Calls whose work shouldn't depend on the size of the map. test/work.py counts that work.

import expiring { ExpiringMap }

type Subject = ExpiringMap<Int, Int>

// How the entries depend on each other. In all but the first, they all rest on entry 0.
pub type Shape = independent | one_parent | chain | ladder | wide_group

pub type Job =
  | sweep_when_all_have_lapsed
  | sweep_when_few_have_lapsed
  | sweep_when_none_has_lapsed
  | sweep_after_a_removal
  | look_up
  | touch
  | put
  | replace_listing_every_key
  | list_every_key_with_a_sweep_due
  | restart_with_a_sweep_due
  | restart_when_all_have_lapsed
  | clear_with_a_sweep_due
  | clear_when_all_have_lapsed
  // In these, a lapsed entry is waiting, but nothing depends on it.
  | calls_beside_a_lone_entry
  | calls_beside_a_dependent
  | calls_beside_a_former_parent
  | calls_beside_a_restored_entry

const start = Moment.epoch()
const rounds = 50
const sweep_limit = 5

// A job that lists, saves or clears every key is repeated until it has done this many, whatever the
// map's size.
const listed_keys = 64_000

// Builds a map of `size` entries, and then does the job if `is_run`. So the job's own work is the
// difference between two calls.
pub fn run(job: Job, shape: Shape, size: Size, is_run: Bool) {
  var map = filled(shape, size)
  leave_one_waiting(edit map, job)
  if not is_run { return }
  if job is :sweep_after_a_removal { map.remove(0, start) }
  has_every_key = job is :replace_listing_every_key | :list_every_key_with_a_sweep_due
    | :restart_with_a_sweep_due | :restart_when_all_have_lapsed | :clear_with_a_sweep_due
    | :clear_when_all_have_lapsed
  for round in 0..(if has_every_key { listed_keys / size } else { rounds }) {
    match job {
      :sweep_when_all_have_lapsed => expect_swept(edit map, start + 24h, sweep_limit)
      :sweep_when_few_have_lapsed => {
        map.put(size, 0, start, deadline: start)
        expect_swept(edit map, start, 1)
      }
      :sweep_when_none_has_lapsed => expect_swept(edit map, start, 0)
      :sweep_after_a_removal =>
        expect_swept(edit map, start, if shape is :independent { 0 } else { sweep_limit })
      :look_up => if not map.has(size - 1, start) { panic("the last entry is live") }
      :touch => if not map.touch(0, start + round * 1s) { panic("the first entry is live") }
      :put => map.put_dependent(size + round, 0, start, [size - 1], idle: 1h)
      :replace_listing_every_key => {
        map.put(size, 0, start)
        map.put_dependent(size + 1, 0, start, [size])
        map.put_dependent(size, 0, start, List.filled_by(size, key => key))
        expect_swept(edit map, start, 1)
      }
      :list_every_key_with_a_sweep_due => {
        map.put(size + 1, 0, start, deadline: start)
        leave_an_orphan(edit map)
        map.put_dependent(size, 0, start, List.filled_by(size, key => key))
      }
      :restart_with_a_sweep_due => {
        if round == 0 {
          map.put(size, 0, start, deadline: start)
          leave_an_orphan(edit map)
        }

        map = Subject.restore(map.save())
      }
      :restart_when_all_have_lapsed => {
        map.remove(size, start + 24h)
        map = Subject.restore(map.save())
      }
      :clear_with_a_sweep_due => {
        if round == 0 {
          map.put(size, 0, start, deadline: start)
          leave_an_orphan(edit map)
        }

        var full = copy map
        if full.clear(start).size != size { panic("all but one entry were live") }
      }
      :clear_when_all_have_lapsed => if not map.clear(start + 24h).is_empty() {
        panic("no entry was live")
      }
      :calls_beside_a_lone_entry | :calls_beside_a_dependent | :calls_beside_a_former_parent
        | :calls_beside_a_restored_entry => make_each_call(edit map, size, start + 1s)
    }
  }
}

// Leaves an entry that depends on one that has ended, so that a lookup would walk.
fn leave_an_orphan(edit map: Subject) {
  map.put(-1, 0, start)
  map.put_dependent(-2, 0, start, [-1])
  map.remove(-1, start)
}

// Puts the entry that a job's calls are made beside, which lapses a second after the start.
fn leave_one_waiting(edit map: Subject, job: Job) {
  deadline = start + 1s
  match job {
    :calls_beside_a_lone_entry => map.put(-1, 0, start, deadline)
    :calls_beside_a_dependent => map.put_dependent(-1, 0, start, [0], deadline)
    // Its dependents leave in each of the ways that one can, after it has been touched.
    :calls_beside_a_former_parent => {
      map.put(-1, 0, start, deadline, idle: 1h)
      map.put_dependent(-2, 0, start, [-1, -1])
      map.put_dependent(-3, 0, start, [-1])
      map.put_dependent(-4, 0, start, [-1], deadline: start)
      _ = map.touch(-1, start)
      map.remove(-2, start)
      map.put(-3, 0, start)
      expect_swept(edit map, start, 1)
    }
    :calls_beside_a_restored_entry => {
      map.put(-1, 0, start, deadline)
      map = Subject.restore(map.save())
    }
    else => {}
  }
}

// Makes each call that takes a key, on the entry that has the most ancestors and on one below it.
fn make_each_call(edit map: Subject, size: Size, now: Moment) {
  last = size - 1
  if map.next_sweep(now) != now { panic("an entry is waiting") }
  if not map.has(last, now) or map.get(last, now) is none or not map.touch(last, now) {
    panic("the last entry is live")
  }

  for _ in 0..2 { map.put_dependent(size, 0, now, [last]) }
  map.put(size, 0, now)
  map.put_dependent(size, 0, now, [last])
  map.remove(size, now)
}

fn filled(shape: Shape, size: Size) -> Subject {
  var map = Subject.new()
  map.put(0, 0, start, idle: 1h)
  for key in 1..size {
    parents: List<Int> = match shape {
      :independent => []
      :one_parent => [0]
      :chain => [key - 1]
      :ladder => [key - 1, max(key - 2, 0)]
      :wide_group if key < size / 2 => [0]
      :wide_group if key == size / 2 => List.filled_by(key - 1, member => member + 1)
      :wide_group => [size / 2]
    }

    map.put_dependent(key, key, start, parents, deadline: start + 2h + key * 1ms)
  }

  map
}

fn expect_swept(edit map: Subject, now: Moment, expected: Size) {
  size = map.sweep(now, sweep_limit).lapsed.size
  if size != expected {
    panic("a sweep handed back {size} entries, and not {expected}")
  }
}
