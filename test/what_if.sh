#!/bin/sh
# Runs what-ifs on a history of a million operations. The first three loads have to take under 10
# seconds between them. If a trial copied the history, they would take half an hour.
set -e
stet build bench/what_if.stet -o tmp/what_if
times=$(timeout 120 tmp/what_if)
echo "$times"
echo "$times" | awk 'NR <= 3 { ms += $(NF - 1) } END { exit !(NR == 5 && ms < 10000) }'
