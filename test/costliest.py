#!/usr/bin/env python3
# Counts the comparisons of every call while a history grows from nothing and is withdrawn again,
# and limits the costliest. An average, as in work.py, would hide a rare call that scans it all.
import concurrent.futures
import math
import pathlib
import subprocess
import sys

from shapes import shapes

SHAPES = shapes()
LENGTH = 40_000  # Its tree has three levels of branches.

# For each doubling of the history: the comparisons of a call, or of each item that it lists. Each
# is about half as much again as the most that was counted.
LIMITS = {
    "record": 130, "withdraw": 85, "has": 2.7, "min": 0.1, "entries": 1.3, "ask": 3.5, "undo": 36,
}

# A comparison can't use a port, so this one leaves a trace. A release refuses those, so the program
# is written here and not kept in the project.
PROGRAM = """
import ../tests/load { Load, Shape }

fn less(a: Int, b: Int) -> Bool {
  trace(0)
  a < b
}

fn main() {
  shape = Shape.from_name("{Env.args()[0]}") else panic("the script names a shape")
  var load = Load.ordered_by(shape, less)
  while load.ids.size < LENGTH {
    load.record()
    Log.line("ended record 1")
  }

  listed = load.queue.entries()
  Log.line("ended entries {listed.size}")
  while load.ids.last() is some(id) {
    _ = load.queue.has(id)
    Log.line("ended has 1")
    _ = load.queue.min()
    Log.line("ended min 1")
    load.ask()
    Log.line("ended ask 1")
    load.open_trial()
    Log.line("ended withdraw 1")
    load.undo_trial()
    Log.line("ended undo 1")
    load.withdraw()
    Log.line("ended withdraw 1")
  }
}
"""


def costliest(shape):
    """The most comparisons that each kind of call made, for each doubling of the history."""
    most, comparisons = {}, 0
    with subprocess.Popen(["tmp/costliest", shape], stderr=subprocess.PIPE, text=True) as running:
        for line in running.stderr:
            if not line.startswith("ended "):
                comparisons += 1
                continue
            _, call, items = line.split()
            most[call] = max(most.get(call, 0), comparisons / max(int(items), 1))
            comparisons = 0
    assert running.returncode == 0, shape
    return {call: round(count / math.log2(LENGTH), 2) for call, count in most.items()}


pathlib.Path("tmp").mkdir(exist_ok=True)
pathlib.Path("tmp/costliest.stet").write_text(PROGRAM.replace("LENGTH", str(LENGTH)))
subprocess.run(["stet", "build", "tmp/costliest.stet", "--dev", "-o", "tmp/costliest"], check=True)

failures = 0
with concurrent.futures.ThreadPoolExecutor() as pool:
    for shape, counts in zip(SHAPES, pool.map(costliest, SHAPES)):
        is_cheap = counts["record"] > 0 and all(counts[call] <= LIMITS[call] for call in LIMITS)
        failures += not is_cheap
        print("ok:" if is_cheap else f"OVER {LIMITS}:", shape, counts)

sys.exit(failures > 0)
