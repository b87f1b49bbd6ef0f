#!/usr/bin/env python3
# Follows README.md in a new program, to check that each of its examples runs as shown.
# Adding the package takes about a minute, so run this by hand, from the top of the package.

import pathlib
import re
import subprocess
import sys
import tempfile

package = pathlib.Path.cwd()
readme = (package / "README.md").read_text()
first_example, saving_example = re.findall(r"```stet\n(.*?)```", readme, re.DOTALL)
[first_output] = re.findall(r"```text\n(.*?)```", readme, re.DOTALL)


def stet(folder, *arguments):
    command = ["stet", *arguments]
    return subprocess.run(command, cwd=folder, stdout=subprocess.PIPE, text=True, check=True).stdout


def expect_output(program, expected):
    output = stet(program, "run")
    if output != expected:
        sys.exit(f"an example printed {output!r}, and not {expected!r}")


with tempfile.TemporaryDirectory() as folder:
    program = pathlib.Path(folder, "program")
    stet(folder, "new", program, "tool", "empty")
    stet(program, "add", package, "local/expiring")
    (program / "src/main.stet").write_text(first_example)
    expect_output(program, first_output)

    (program / "src/main.stet").write_text(saving_example)
    stet(program, "needs", "--fix")
    expect_output(program, "Ann signs in\n")
    expect_output(program, "")

stet(package, "run", "demo/main.stet")
