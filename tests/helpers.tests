// What more than one file of tests uses.

import expiring { ExpiringMap }

pub type Subject = ExpiringMap<Text, Int>

pub fn at(minutes: Int) -> Moment { Moment.epoch() + minutes * 1m }

// A value that can't be copied or saved.
pub unique type Ticket { pub number: Int }
