// Calls whose work shouldn't depend on the size of the map. test/work.py counts that work.

import expiring { ExpiringMap }

type Subject = ExpiringMap<Int, Int>

// How the entries depend on each other. In all but the first, they all rest on entry 0.
pub type Shape = independent | one_parent | chain | ladder | wide_group

pub type Job =
  | sweep_when_all_have_lapsed
  | sweep_when_few_have_lapsed
  | sweep_when_none_has_lapsed
  | sweep_after_a_removal
  | look_up
  | touch
  | put
  | replace_listing_every_key
  | list_every_key_beside_an_orphan
  | restart_beside_an_orphan
  | restart_when_all_have_lapsed
  | clear_beside_an_orphan
  | clear_when_all_have_lapsed
  // In these, a lapsed entry is waiting, but nothing depends on it.
  | calls_beside_a_lone_entry
  | calls_beside_a_dependent
  | calls_beside_a_former_parent
  | calls_beside_a_restored_entry

const start = Moment.epoch()
const sweep_limit = 5

// Builds a map of `size` entries and sets the job up, and then does the job if `is_run`. So the
// job's own work is the difference between two calls.
pub fn run(job: Job, shape: Shape, size: Size, is_run: Bool) {
  var map = filled(shape, size)
  trial = Trial { shape, size, is_run }
  match job {
    :sweep_when_all_have_lapsed => sweep_when_all_have_lapsed(edit map, trial)
    :sweep_when_few_have_lapsed => sweep_when_few_have_lapsed(edit map, trial)
    :sweep_when_none_has_lapsed => sweep_when_none_has_lapsed(edit map, trial)
    :sweep_after_a_removal => sweep_after_a_removal(edit map, trial)
    :look_up => look_up(map, trial)
    :touch => touch(edit map, trial)
    :put => put(edit map, trial)
    :replace_listing_every_key => replace_listing_every_key(edit map, trial)
    :list_every_key_beside_an_orphan => list_every_key_beside_an_orphan(edit map, trial)
    :restart_beside_an_orphan => restart_beside_an_orphan(edit map, trial)
    :restart_when_all_have_lapsed => restart_when_all_have_lapsed(edit map, trial)
    :clear_beside_an_orphan => clear_beside_an_orphan(edit map, trial)
    :clear_when_all_have_lapsed => clear_when_all_have_lapsed(edit map, trial)
    :calls_beside_a_lone_entry => calls_beside_a_lone_entry(edit map, trial)
    :calls_beside_a_dependent => calls_beside_a_dependent(edit map, trial)
    :calls_beside_a_former_parent => calls_beside_a_former_parent(edit map, trial)
    :calls_beside_a_restored_entry => calls_beside_a_restored_entry(edit map, trial)
  }
}

// Each job sets its map up, and then passes the calls that are to be counted to a Trial.
type Trial { shape: Shape, size: Size, is_run: Bool }

fn Trial.count_once(self, calls: fn()) {
  if @is_run { calls() }
}

fn Trial.count_rounds<E>(self, calls: fn(Int) fails E) fails E {
  if not @is_run { return }
  for round in 0..50 { calls(round) }
}

// Calls that list, save or clear every key are repeated until they have done the same number of
// keys, whatever the map's size.
fn Trial.count_per_key<E>(self, calls: fn() fails E) fails E {
  if not @is_run { return }
  for _ in 0..64_000 / @size { calls() }
}

fn sweep_when_all_have_lapsed(edit map: Subject, trial: Trial) {
  trial.count_rounds(_ => expect_swept(edit map, start + 24h, sweep_limit))
}

fn sweep_when_few_have_lapsed(edit map: Subject, trial: Trial) {
  trial.count_rounds(_ => {
    map.put(trial.size, 0, start, deadline: start)
    expect_swept(edit map, start, 1)
  })
}

fn sweep_when_none_has_lapsed(edit map: Subject, trial: Trial) {
  trial.count_rounds(_ => expect_swept(edit map, start, 0))
}

// The removal is counted too, since it shouldn't visit the entry's dependents.
fn sweep_after_a_removal(edit map: Subject, trial: Trial) {
  trial.count_once(() => { map.remove(0, start) })
  expected: Size = if trial.shape is :independent { 0 } else { sweep_limit }
  trial.count_rounds(_ => expect_swept(edit map, start, expected))
}

fn look_up(map: Subject, trial: Trial) {
  trial.count_rounds(_ => if not map.has(trial.size - 1, start) { panic("the last entry is live") })
}

fn touch(edit map: Subject, trial: Trial) {
  trial.count_rounds(round => {
    if not map.touch(0, start + round * 1s) { panic("the first entry is live") }
  })
}

fn put(edit map: Subject, trial: Trial) {
  trial.count_rounds(round => {
    map.put_dependent(trial.size + round, 0, start, [trial.size - 1], idle: 1h)
  })
}

fn replace_listing_every_key(edit map: Subject, trial: Trial) {
  size = trial.size
  trial.count_per_key(() => {
    map.put(size, 0, start)
    map.put_dependent(size + 1, 0, start, [size])
    map.put_dependent(size, 0, start, List.filled_by(size, key => key))
    expect_swept(edit map, start, 1)
  })
}

fn list_every_key_beside_an_orphan(edit map: Subject, trial: Trial) {
  leave_an_orphan_and_a_lapsed_entry(edit map)
  trial.count_per_key(() => {
    map.put_dependent(trial.size, 0, start, List.filled_by(trial.size, key => key))
  })
}

fn restart_beside_an_orphan(edit map: Subject, trial: Trial) {
  leave_an_orphan_and_a_lapsed_entry(edit map)
  trial.count_per_key(() => { map = Subject.restore(map.save()) })
}

fn restart_when_all_have_lapsed(edit map: Subject, trial: Trial) {
  // This finds nothing, and only moves the map's time.
  map.remove(trial.size, start + 24h)
  trial.count_per_key(() => { map = Subject.restore(map.save()) })
}

fn clear_beside_an_orphan(edit map: Subject, trial: Trial) {
  leave_an_orphan_and_a_lapsed_entry(edit map)
  trial.count_per_key(() => {
    var full = copy map
    if full.clear(start).size != trial.size { panic("all but two entries were live") }
  })
}

fn clear_when_all_have_lapsed(edit map: Subject, trial: Trial) {
  trial.count_per_key(() => if not map.clear(start + 24h).is_empty() { panic("no entry was live") })
}

fn calls_beside_a_lone_entry(edit map: Subject, trial: Trial) {
  map.put(-1, 0, start, deadline: start + 1s)
  trial.count_rounds(_ => make_each_call(edit map, trial.size, start + 1s))
}

fn calls_beside_a_dependent(edit map: Subject, trial: Trial) {
  map.put_dependent(-1, 0, start, [0], deadline: start + 1s)
  trial.count_rounds(_ => make_each_call(edit map, trial.size, start + 1s))
}

// The entry's dependents leave in each of the ways that one can, after it has been touched.
fn calls_beside_a_former_parent(edit map: Subject, trial: Trial) {
  map.put(-1, 0, start, deadline: start + 1s, idle: 1h)
  map.put_dependent(-2, 0, start, [-1, -1])
  map.put_dependent(-3, 0, start, [-1])
  map.put_dependent(-4, 0, start, [-1], deadline: start)
  _ = map.touch(-1, start)
  map.remove(-2, start)
  map.put(-3, 0, start)
  expect_swept(edit map, start, 1)
  trial.count_rounds(_ => make_each_call(edit map, trial.size, start + 1s))
}

fn calls_beside_a_restored_entry(edit map: Subject, trial: Trial) {
  map.put(-1, 0, start, deadline: start + 1s)
  map = Subject.restore(map.save())
  trial.count_rounds(_ => make_each_call(edit map, trial.size, start + 1s))
}

// An orphan depends on an entry that has been removed, so a lookup would walk.
fn leave_an_orphan_and_a_lapsed_entry(edit map: Subject) {
  map.put(-1, 0, start)
  map.put_dependent(-2, 0, start, [-1])
  map.remove(-1, start)
  map.put(-3, 0, start, deadline: start)
}

// Makes each call that takes a key, on the entry that has the most ancestors and on one below it.
fn make_each_call(edit map: Subject, size: Size, now: Moment) {
  last = size - 1
  if map.next_sweep(now) != now { panic("an entry is waiting") }
  if not map.has(last, now) or map.get(last, now) is none or not map.touch(last, now) {
    panic("the last entry is live")
  }

  for _ in 0..2 { map.put_dependent(size, 0, now, [last]) }
  map.put(size, 0, now)
  map.put_dependent(size, 0, now, [last])
  map.remove(size, now)
}

fn filled(shape: Shape, size: Size) -> Subject {
  var map = Subject.new()
  map.put(0, 0, start, idle: 1h)
  for key in 1..size {
    parents: List<Int> = match shape {
      :independent => []
      :one_parent => [0]
      :chain => [key - 1]
      :ladder => [key - 1, max(key - 2, 0)]
      :wide_group if key < size / 2 => [0]
      :wide_group if key == size / 2 => List.filled_by(key - 1, member => member + 1)
      :wide_group => [size / 2]
    }

    map.put_dependent(key, key, start, parents, deadline: start + 2h + key * 1ms)
  }

  map
}

fn expect_swept(edit map: Subject, now: Moment, expected: Size) {
  size = map.sweep(now, sweep_limit).lapsed.size
  if size != expected {
    panic("a sweep handed back {size} entries, and not {expected}")
  }
}
