#!/bin/sh
# Checks the largest fan and the largest road, which are the slowest. Run it from the project's top.
# The gate's build is several times slower than this one, and could take over the route's minute.
set -e
stet build
for spread in 0.4 0; do
  data=$(mktemp -d)
  DATA=$data PORT=${PORT:-8090} PROGRAM=tmp/main kit/bin/with-database test/checks.py $spread
  rm -r "$data"
done
