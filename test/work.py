#!/usr/bin/env python3
# Fails if a job in tests/workloads.stet takes much more work in a large map than in a small one.
# `stet eval --cost` counts the work, so the answer doesn't depend on the machine or its load.

import json
import subprocess
import sys

# Work in proportion to the size would grow 32 times, to its square root 5.7 times, and to its
# logarithm 1.5 times.
SMALL, LARGE, MOST_GROWTH = 1_000, 32_000, 2

line = f"run(each(Job.all), each(Shape.all), each({SMALL}, {LARGE}), each(false, true))"
command = ["stet", "eval", "tests/workloads.stet", "--cost", "--json", "--for", "5m", line]
output = subprocess.run(command, stdout=subprocess.PIPE, text=True).stdout
[result] = json.loads(output)["lines"]
cases = result["cases"]
unfinished = [case for case in cases if case["ending"] != "finished"]
if unfinished or not cases or not result["is_complete"]:
    sys.exit(f"not every job ran to its end: {unfinished or result}")

total = {tuple(case["choices"]): case["work"] for case in cases}


def work(job, shape, size):
    return total[job, shape, str(size), "true"] - total[job, shape, str(size), "false"]


grown = []
for job, shape in sorted({choices[:2] for choices in total}):
    small, large = work(job, shape, SMALL), work(job, shape, LARGE)
    print(f"{job}, {shape}: {small} units of work in the small map, and {large} in the large one")
    if not 0 < large <= MOST_GROWTH * small:
        grown.append(f"{job}, {shape}")

if grown:
    sys.exit(f"the work depends on the size of the map: {'; '.join(grown)}")
