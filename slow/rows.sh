#!/bin/sh
# Runs test/stalls.stet with a list of 10,000 rows. Start it in the project's folder.
set -eu
stet build test/stalls.stet -o tmp/stalls
tmp/stalls 10000
