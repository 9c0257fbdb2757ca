#!/bin/sh
# Tries far vents on the largest deposit, which is the slowest fit. Run it from the project's top.
# The gate's build is several times slower than this one, and could pass a request's CPU limit.
set -e
stet build
data=$(mktemp -d)
DATA=$data PORT=${PORT:-8090} PROGRAM=tmp/main kit/bin/with-database test/trials.py 5000
rm -r "$data"
