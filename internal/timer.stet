// The time limits of one entry.

pub data Timer { deadline: Moment? }

// Returns the first moment at which the entry is no longer live, if there is one.
pub fn Timer.end(self) -> Moment? { @deadline }

pub fn Timer.is_running(self, now: Moment) -> Bool {
  end = @end() else return true
  now < end
}
