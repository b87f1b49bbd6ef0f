// What more than one file of tests uses.

import expiring { ExpiringMap, Sweep }

pub type Subject = ExpiringMap<Text, Int>

pub fn at(minutes: Int) -> Moment { Moment.epoch() + minutes * 1m }

pub fn keys_of(sweep: Sweep<Text, Int>) -> List<Text> { sweep.lapsed.map(lapsed => lapsed.key) }

// A value that can't be copied or saved.
pub unique type Ticket { pub number: Int }
