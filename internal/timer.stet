// The time limits of one entry.

pub data Timer { deadline: Moment?, idle: Duration?, touched: Moment }

// Whether neither limit has been reached at `time`.
pub spec fn Timer.allows(self, time: Moment) -> Bool {
  (if @deadline is some(deadline) { time < deadline })
    and (if @idle is some(idle) { time < @touched + idle })
}

// Returns the first moment at which the entry is no longer live, if there is one.
pub fn Timer.end(self) -> Moment? {
  claim every time: Moment { @allows(time) == not (result is some(end) and end <= time) }

  idle = @idle else return @deadline
  idle_end = @touched + idle
  min(idle_end, @deadline else idle_end)
}

pub fn Timer.is_running(self, now: Moment) -> Bool {
  claim result == @allows(now)

  end = @end() else return true
  now < end
}
