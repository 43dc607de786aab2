#!/usr/bin/env python3
# Counts the work and the comparisons of amendments to short and long histories. `stet eval --cost`
# gives the same counts on any machine, so the limits can be close to what the queue needs.
import itertools
import json
import math
import subprocess
import sys

from shapes import shapes

SHAPES, ON_TIME_SHAPES = shapes(), shapes("shape.is_on_time")
LENGTHS = [1_000, 8_000, 64_000]  # Their trees have one, two and three levels of branches.
AMENDMENTS = 500
BALLAST = 3

# Each row is a method of Load, the shapes that it's tried on, and limits on its average work and
# comparisons for each doubling of the history. Each is about half as much again as the most that
# was counted. `forget` is called once, so its average is over the operations in the history.
LIMITS = [
    ("record", ON_TIME_SHAPES, 400, 1.5),
    ("record", [shape for shape in SHAPES if shape not in ON_TIME_SHAPES], 2000, 6),
    ("withdraw", SHAPES, 2000, 6),
    ("ask", SHAPES, 400, 2.2),
    ("what_if", SHAPES, 3800, 11),
    ("in_trial", SHAPES, 3800, 11),
    ("forget", SHAPES, 1250, 1.1),
]


def works(*lines):
    """The work that each line's cases did, including that of the lines they continue from."""
    command = ["stet", "eval", "tests/load.stet", "--cost", "--json", "--for", "10m"]
    ran = subprocess.run(command, input="\n".join(lines), stdout=subprocess.PIPE, text=True)
    found = json.loads(ran.stdout)["lines"]
    assert ran.returncode == 0 and len(found) == len(lines), ran.stdout
    assert all(case["ending"] == "finished" for line in found for case in line["cases"]), ran.stdout
    return [[case["work"] for case in line["cases"]] for line in found]


def measure(shape, length, kind):
    """The counts that LIMITS is about."""
    calls, shares = (1, length) if kind == "forget" else (AMENDMENTS, AMENDMENTS)
    comparison, grown, amended = works(
        f"less(1, 2, each(0, {BALLAST}))",
        f"var load = Load.new(:{shape}, each(0, {BALLAST})); load.grow_to({length})",
        f"  for _ in 0..{calls} {{ load.{kind}() }}",
    )
    work = amended[0] - grown[0]
    comparisons = (amended[1] - grown[1] - work) / (comparison[1] - comparison[0])
    return work / shares, comparisons / shares


failures = 0
for kind, tried, *limits in LIMITS:
    for shape, length in itertools.product(tried, LENGTHS):
        counts = [round(count / math.log2(length), 1) for count in measure(shape, length, kind)]
        is_cheap = all(0 < count <= limit for count, limit in zip(counts, limits))
        failures += not is_cheap
        print("ok:" if is_cheap else f"OVER {limits}:", kind, shape, length, counts)

sys.exit(failures > 0)
