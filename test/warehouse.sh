#!/bin/sh
# Runs the warehouse's whole stream. The digest covers every change, minimum and listing, and is the
# one that the plain version in tests/plain gives.
set -e
stet build bench/warehouse.stet -o tmp/warehouse
answer=$(timeout 120 tmp/warehouse 3000000)
echo "$answer"
test "$answer" = "106258 lots, 52 refused, digest 1475602645038696326"
