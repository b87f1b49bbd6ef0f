// The time limits of one entry.

pub data Timer { deadline: Moment?, idle: Duration?, touched: Moment }

// Returns the first moment at which the entry is no longer live, if there is one.
pub fn Timer.end(self) -> Moment? {
  idle = @idle else return @deadline
  idle_end = @touched + idle
  min(idle_end, @deadline else idle_end)
}

pub fn Timer.is_running(self, now: Moment) -> Bool {
  end = @end() else return true
  now < end
}
