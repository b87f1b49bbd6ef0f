// Compares the package with a slow model that's written from the spec. The model never forgets an
// entry and has no indexes, so its lookups can't depend on sweeps.

import bytes { Bytes }
import expiring { BadDependency, ExpiringMap }
import random
import ../internal/entries { Departure, Entry, Id }
import ../internal/snapshots
import ../internal/timer { Timer }

// There are few keys and short times, so that keys are reused and times tie.
type Name = a | b | c | d | e | f
type Seconds = Int where -1 <= it <= 8
type Limit = Int where 0 <= it <= 4

data Put { key: Name, lasts: Seconds?, idle: Seconds?, depends_on: List<Name> }

type Step =
  | put(Put)
  | edit_value(Name)
  | touch(Name)
  | remove(Name)
  | clear
  | wait(Seconds)
  | sweep(Limit)
  | restart

// `record` is the entry's position in `Model.records`.
data Value { record: Int, edits: Int }

Name is Bytes
Value is Bytes

type Subject = ExpiringMap<Name, Value>

data Record {
  key: Name,
  deadline: Moment?,
  idle: Duration?,
  touched: Moment,
  depends_on: List<Int>,
  edits: Int = 0,
  removed_at: Moment? = none,
  is_handed_back: Bool = false,
}

const start_of_time = Moment.epoch() - Duration.from_seconds(Int.max_value())

type Model { records: List<Record> = [], clock: Moment = start_of_time }

fn Model.end(self, position: Int) -> Moment? {
  record = @records[position]
  var ends = record.depends_on.filter_map(other => @end(other))
  if record.deadline is some(deadline) { ends.push(deadline) }
  if record.idle is some(idle) { ends.push(record.touched + idle) }
  if record.removed_at is some(removed_at) { ends.push(removed_at) }
  ends.min()
}

fn Model.positions(self) -> List<Int> { List.filled_by(@records.size, position => position) }

fn Model.live(self, now: Moment) -> List<Int> {
  @positions().filter(position => not (@end(position) is some(end) and end <= max(now, @clock)))
}

fn Model.get(self, key: Name, now: Moment) -> Int? {
  @live(now).first_where(position => @records[position].key == key)
}

fn Model.value(self, position: Int?) -> Value? {
  position.map(record => Value { record, edits: @records[record].edits })
}

// Returns when each entry that's still to be handed back lapses.
fn Model.waiting(self) -> List<Moment> {
  @positions().filter_map(position => {
    record = @records[position]
    if record.is_handed_back or record.removed_at is not none { none } else { @end(position) }
  })
}

fn Model.next_sweep(self, now: Moment) -> Moment? {
  first = try @waiting().min()
  if first <= max(now, @clock) { now } else { first }
}

fn Model.rests_on(self, position: Int, other: Int) -> Bool {
  position == other or @records[position].depends_on.any(parent => @rests_on(parent, other))
}

fn Model.refusal(self, put: Put, now: Moment) -> BadDependency<Name>? {
  for key in put.depends_on {
    parent = @get(key, now) else return :absent(key)
    if @get(put.key, now) is some(replaced) and @rests_on(parent, replaced) {
      return :circular(key)
    }
  }

  none
}

fn Model.remove(edit self, key: Name, now: Moment) -> Int? {
  @clock = max(now, @clock)
  position = try @get(key, now)
  @records[position].removed_at = @clock
  position
}

fn Model.clear(edit self, now: Moment) -> List<Int> {
  @clock = max(now, @clock)
  live = @live(now)
  for position in live { @records[position].removed_at = @clock }
  live
}

fn Model.touch(edit self, key: Name, now: Moment) -> Bool {
  @clock = max(now, @clock)
  position = @get(key, now) else return false
  @records[position].touched = @clock
  true
}

fn check_put(edit map: Subject, edit model: Model, put: Put, now: Moment) {
  value = Value { record: model.records.size, edits: 0 }
  deadline = put.lasts.map(seconds => now + seconds * 1s)
  idle = put.idle.map(seconds => seconds * 1s)
  refusal = model.refusal(put, now)
  replaced = if put.depends_on.is_empty() {
    map.put(put.key, value, now, deadline, idle)
  } else {
    map.put_dependent(put.key, value, now, put.depends_on, deadline, idle) catch e {
      expect refusal == e
      return
    }
  }

  expect refusal is none
  depends_on = Set.of(put.depends_on.filter_map(key => model.get(key, now))).into_list()
  removed = model.remove(put.key, now)
  expect replaced == model.value(removed)
  model.records.push(Record { key: put.key, deadline, idle, touched: model.clock, depends_on })
}

// Entries that lapse at the same moment may come in any order, so this judges the map's answer
// instead of predicting it.
fn check_sweep(edit map: Subject, edit model: Model, limit: Size, now: Moment) {
  due = model.waiting().filter(end => end <= max(now, model.clock)).sorted()
  sweep = map.sweep(now, limit)
  expect sweep.lapsed.map(lapsed => lapsed.at) == due.first_items(limit)
  for lapsed in sweep.lapsed {
    record = model.records[lapsed.value.record]
    expect not record.is_handed_back and record.removed_at is none
    expect lapsed.value.edits == record.edits
    expect lapsed.key == record.key and lapsed.at == model.end(lapsed.value.record)
    if record.deadline == lapsed.at {
      expect lapsed.reason is :deadline
    } else if record.idle is some(idle) and record.touched + idle == lapsed.at {
      expect lapsed.reason is :idle
    } else {
      expect record.depends_on.any(parent => {
        model.end(parent) == lapsed.at and lapsed.reason == :dependency(model.records[parent].key)
      })
    }

    model.records[lapsed.value.record].is_handed_back = true
    model.clock = max(lapsed.at, model.clock)
  }

  expect sweep.next == model.next_sweep(now)
}

fn check_steps(steps: [Step]) { check_steps_from(Subject.new(), Model {}, steps) }

fn check_steps_from(take map: Subject, take model: Model, steps: [Step]) {
  var now = Moment.epoch()
  for step in steps {
    match step {
      :put(put) => check_put(edit map, edit model, put, now)
      :edit_value(key) => {
        if edit map.get(key, now) is some(value) { value.edits += 1 }
        if model.get(key, now) is some(position) { model.records[position].edits += 1 }
      }
      :touch(key) => expect map.touch(key, now) == model.touch(key, now)
      :remove(key) => {
        removed = model.remove(key, now)
        expect map.remove(key, now) == model.value(removed)
      }
      :clear => {
        cleared = model.clear(now)
        expect map.clear(now).map(((key, value)) => (key, some(value)))
          == cleared.map(position => (model.records[position].key, model.value(position)))
      }
      :wait(seconds) => now += seconds * 1s
      :sweep(limit) => check_sweep(edit map, edit model, limit, now)
      // The model isn't told, since a restart should change no answer.
      :restart => map = Subject.restore(map.save())
    }

    for time in [now - 2s, now, now + 3s] {
      live = model.live(time)
      expect map.keys(time) == live.map(position => model.records[position].key)
      expect map.next_sweep(time) == model.next_sweep(time)
      for key in Name.all {
        expected = live.first_where(position => model.records[position].key == key)
        expect map.get(key, time) == model.value(expected)
        expect map.has(key, time) == (expected is not none)
      }
    }
  }

  check_sweep(edit map, edit model, model.records.size, now + 24h)
  expect model.waiting().is_empty()
}

test "the map agrees with the model" (steps: List<Step>) { check_steps(steps) }

fn random_step(edit rng: random.Rng) -> Step {
  // Clears are rare, so that families have time to grow.
  if rng.below(30) == 0 { return :clear }
  key = Name.all[rng.below(Name.all.size)]
  match rng.below(14) {
    0..=5 => :put(Put {
      key,
      lasts: if rng.below(2) == 0 { rng.below(10) - 1 } else { none },
      idle: if rng.below(2) == 0 { rng.below(10) - 1 } else { none },
      depends_on: List.filled_by(rng.below(3), _ => Name.all[rng.below(Name.all.size)]),
    })
    6 | 7 => :touch(key)
    8 => :remove(key)
    9 | 10 => :wait(rng.below(4) - 1)
    11 => :edit_value(key)
    12 => :restart
    else => :sweep(rng.below(5))
  }
}

// Generated steps seldom name a live dependency, so these are weighted to build families.
fn check_busy_run(seed: u64) {
  var rng = random.new(seed)
  steps = List.filled_by(130, _ => random_step(edit rng))
  check_steps(steps)

  // A restart builds the indexes afresh, which could hide one that had gone wrong.
  check_steps(steps.filter(step => step is not :restart))

  // So could a clear, by ending entries before their limits come.
  check_steps(steps.filter(step => step is not :restart | :clear))
}

test "the map agrees with the model over long, busy runs" { check_busy_run(u64(each(0..200))) }

// `stet test --for` varies this one.
test "the map agrees with the model over a busy run from any seed" (seed: u64) {
  check_busy_run(seed)
}

// Makes up a state with no regard to whether any calls could lead to it. The map's time is 0.
fn forged_model(edit rng: random.Rng) -> Model {
  var model = Model { clock: Moment.epoch() }
  for position in 0..rng.below(7) {
    key = Name.all[rng.below(Name.all.size)]
    touched = model.clock + if rng.below(30) == 0 { 1us } else { rng.below(4) * -1s }
    var record = Record { key, deadline: none, idle: none, touched, depends_on: [] }
    if rng.below(5) == 0 {
      record.removed_at = touched
    } else {
      if rng.below(2) == 0 { record.deadline = model.clock + (rng.below(9) - 4) * 1s }
      if rng.below(2) == 0 { record.idle = (rng.below(8) - 1) * 1s }
      for _ in 0..min(rng.below(3), position) { record.depends_on.push(rng.below(position)) }
      if rng.below(30) == 0 { record.depends_on.push(rng.below(8)) }
    }

    model.records.push(record)
  }

  model
}

// The ids have gaps, and are written out of order, as a real map's may be.
fn Model.snapshot(self) -> List<u8> {
  var departed = Map<Id, Departure<Name>>(), held = Map<Id, Entry<Name, Value>>()
  for position, record in reverse @records {
    if record.removed_at is some(at) {
      departed[3 * position] = Departure { key: record.key, at }
    } else {
      held[3 * position] = Entry {
        key: record.key,
        value: Value { record: position, edits: 0 },
        timer: Timer { deadline: record.deadline, idle: record.idle, touched: record.touched },
        parents: record.depends_on.map(parent => Id(3 * parent)),
      }
    }
  }

  snapshots.forge(@clock, departed, held)
}

// Whether the state has one of the contradictions that NOTES.md lists.
fn Model.contradicts_itself(self) -> Bool {
  for position, record in @records {
    if record.touched > @clock { return true }
    if record.depends_on.any(parent => parent >= position) { return true }
    has_dependents = @records.any(other => other.depends_on.has(position))
    if record.removed_at is not none and not has_dependents { return true }
  }

  @live(@clock).any(position => {
    key = @records[position].key
    @records[position + 1..].any(later => later.key == key and later.removed_at is none)
  })
}

// Returns whether the snapshot was accepted.
fn check_forgery(seed: u64) -> Bool {
  var rng = random.new(seed)
  model = forged_model(edit rng)
  map = Subject.restore(model.snapshot()) catch problem {
    expect problem is :damaged and model.contradicts_itself()
    return false
  }

  expect not model.contradicts_itself()
  check_steps_from(map, model, List.filled_by(rng.below(20), _ => random_step(edit rng)))
  true
}

test "a forged snapshot is refused if it contradicts itself, and otherwise agrees with the model" {
  var accepted = 0
  for seed in 0..3000 {
    if check_forgery(u64(seed)) { accepted += 1 }
  }

  // Both outcomes have to be common, or this would show little.
  expect 1000 < accepted < 2000
}

test "a snapshot forged from any seed is refused, or else agrees with the model" (seed: u64) {
  _ = check_forgery(seed)
}
