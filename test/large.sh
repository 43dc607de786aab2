#!/bin/sh
# Builds the benchmark, which checks large histories against a replay. If an amendment took time in
# proportion to the history, this would run for far longer than it's allowed.
set -e
stet build bench/main.stet -o tmp/bench
timeout 120 tmp/bench 500000
