// An afternoon at a site where each session may hand out invitations. The times are made up, so
// that it runs at once. A real program would pass `Clock.now()`, and sleep until `sweep.next`.

import expiring { ExpiringMap, Reason }

const noon = Moment.from_seconds(12 * 60 * 60)

fn clock_face(time: Moment) -> Text {
  minutes = time.seconds() / 60
  "{minutes / 60}:{(minutes % 60).zero_pad(2)}"
}

fn explain(reason: Reason<Text>) -> Text {
  match reason {
    :deadline => "reached its deadline"
    :idle => "was idle for too long"
    :dependency(key) => "ended along with {key}"
  }
}

fn main() {
  var grants = ExpiringMap<Text, Text>.new()
  grants.put("session/ann", "Ann's session", noon, deadline: noon + 8h, idle: 30m)
  grants.put("session/bo", "Bo's session", noon, deadline: noon + 1h, idle: 45m)
  grants.put_dependent("invite/cy", "Cy's invitation", noon, ["session/ann"], deadline: noon + 24h)

  // Both are active at 12:20. That keeps Cy's invitation going too, but can't move Bo's deadline.
  for key in ["session/ann", "session/bo"] {
    if not grants.touch(key, noon + 20m) { Console.print("{key} has to sign in again") }
  }

  // Nothing has been swept yet, and lookups are right anyway.
  for now in [noon + 40m, noon + 55m] {
    Console.print("{clock_face(now)} live: {grants.keys(now).join(", ")}")
  }

  var next = grants.next_sweep(noon + 55m)
  while next is some(now) {
    sweep = grants.sweep(now, limit: 100)
    for lapsed in sweep.lapsed {
      Console.print(
        "{clock_face(now)} swept: {lapsed.value} {explain(lapsed.reason)} at {clock_face(lapsed.at)}"
      )
    }

    next = sweep.next
  }
}
