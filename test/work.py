#!/usr/bin/env python3
# Counts the work and the comparisons of amendments to short and long histories. `stet eval --cost`
# gives the same counts on any machine, so the limits can be close to what the queue needs.
import itertools
import json
import math
import subprocess
import sys

ON_TIME_SHAPES = ["in_order", "all_at_once", "all_tied"]
SHAPES = ON_TIME_SHAPES + ["newest_first", "shuffled", "often_empty"]
KINDS = ["record", "withdraw", "ask", "what_if", "in_trial", "forget"]
LENGTHS = [1_000, 8_000, 64_000]  # Their trees have one, two and three levels of branches.
AMENDMENTS = 500
BALLAST = 3

# For each doubling of the history: the work of an average amendment, and its comparisons. Each is
# about half as much again as the most that was counted.
LIMITS = (2000, 6)
ON_TIME_LIMITS = (400, 1.5)
# The same for a question about what's in the way, and for a trial of one amendment with its undo.
OTHER_LIMITS = {"ask": (400, 2.2), "what_if": (3800, 11)}
OTHER_LIMITS["in_trial"] = OTHER_LIMITS["what_if"]
# The same for one call that forgets, for each operation in the history.
OTHER_LIMITS["forget"] = (1250, 1.1)


def works(*lines):
    """The work that each line's cases did, including that of the lines they continue from."""
    command = ["stet", "eval", "tests/load.stet", "--cost", "--json", "--for", "10m"]
    ran = subprocess.run(command, input="\n".join(lines), stdout=subprocess.PIPE, text=True)
    found = json.loads(ran.stdout)["lines"]
    assert ran.returncode == 0 and len(found) == len(lines), ran.stdout
    assert all(case["ending"] == "finished" for line in found for case in line["cases"]), ran.stdout
    return [[case["work"] for case in line["cases"]] for line in found]


def measure(shape, length, kind):
    """The counts that LIMITS is about."""
    calls, shares = (1, length) if kind == "forget" else (AMENDMENTS, AMENDMENTS)
    comparison, grown, amended = works(
        f"less(1, 2, each(0, {BALLAST}))",
        f"var load = Load.new(:{shape}, each(0, {BALLAST})); load.grow_to({length})",
        f"  for _ in 0..{calls} {{ load.{kind}() }}",
    )
    work = amended[0] - grown[0]
    comparisons = (amended[1] - grown[1] - work) / (comparison[1] - comparison[0])
    return work / shares, comparisons / shares


failures = 0
for shape, length, kind in itertools.product(SHAPES, LENGTHS, KINDS):
    counts = [round(count / math.log2(length), 1) for count in measure(shape, length, kind)]
    is_on_time = kind == "record" and shape in ON_TIME_SHAPES
    limits = ON_TIME_LIMITS if is_on_time else OTHER_LIMITS.get(kind, LIMITS)
    is_cheap = all(0 < count <= limit for count, limit in zip(counts, limits))
    failures += not is_cheap
    print("ok:" if is_cheap else f"OVER {limits}:", kind, shape, length, counts)

sys.exit(failures > 0)
