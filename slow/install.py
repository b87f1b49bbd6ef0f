#!/usr/bin/env python3
# Adds the package to a new program that makes every call, and releases and runs that. A user's
# `stet add` and `stet release` check things that this folder's own proofs and tests don't.
# It takes a minute or two, so run it by hand, from the top of the package.

import pathlib
import subprocess
import sys
import tempfile

MAIN = """import bytes { Bytes }
import json
import local/expiring { ExpiringMap }

data Grant is Bytes { user: Text }

// Neither these keys nor a json.Tree is sure to read back as it was written.
data Tab { user: Text, tab: Int = 0 }
Tab is Bytes { skip tab }

fn save_two_tabs(now: Moment) {
  var tabs = ExpiringMap<Tab, json.Tree>.new()
  for tab in 1..=2 { tabs.put(Tab { user: "Di", tab }, :null, now) }
  _ = tabs.save() catch problem {
    Console.print("tab {problem.key.tab}")
    return
  }
}

fn main() {
  now = Clock.now()
  var grants = ExpiringMap<Text, Grant>.new()
  grants.put("session", Grant { user: "Ann" }, now, idle: 30m)
  grants.put_dependent("invitation", Grant { user: "Cy" }, now, ["session"])
  grants = ExpiringMap<Text, Grant>.restore(grants.save())
  if grants.touch("session", now) { Console.print(grants.keys(now).join(" ")) }
  if grants.get("session", now) is some(grant) { Console.print(grant.user) }
  grants.remove("session", now)
  for lapsed in grants.sweep(now, 9).lapsed { Console.print(lapsed.value.user) }
  grants.put("session", Grant { user: "Bo" }, now)
  for (key, grant) in grants.clear(now) { Console.print("{key} {grant.user}") }
  save_two_tabs(now)
}
"""

package = pathlib.Path.cwd()
with tempfile.TemporaryDirectory() as folder:
    program = pathlib.Path(folder, "program")
    subprocess.run(["stet", "new", program, "tool", "empty"], check=True)
    (program / "src/main.stet").write_text(MAIN)
    for arguments in (["add", package, "local/expiring"], ["accept"], ["release"]):
        subprocess.run(["stet", *arguments], cwd=program, check=True)
    output = subprocess.run([program / "out/main"], stdout=subprocess.PIPE, text=True, check=True)

if output.stdout != "session invitation\nAnn\nCy\nsession Bo\ntab 2\n":
    sys.exit(f"the program printed {output.stdout!r}")
