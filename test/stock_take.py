#!/usr/bin/env python3
# Runs ten million operations on a queue that forgets regularly. That has to take under 10 seconds
# and 30 MB. If the dropped operations' memory weren't freed, it would take 300 MB.
import os
import subprocess
import time

subprocess.run(["stet", "build", "bench/stock_take.stet", "-o", "tmp/stock_take"], check=True)

started = time.monotonic()
running = subprocess.Popen(["timeout", "120", "tmp/stock_take"])
_, status, usage = os.wait4(running.pid, 0)
seconds, megabytes = time.monotonic() - started, usage.ru_maxrss * 1024 / 1e6

# The peak is never less than this script's own size, which the child starts with.
print(f"{seconds:.1f} s, and at most {megabytes:.0f} MB")
assert status == 0 and seconds < 10 and megabytes < 30
