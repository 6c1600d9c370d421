#!/bin/sh
# Runs test/million_closed.stet with an island in each of 10,000 holes. Run it from the project's top.
set -e
stet build test/million_closed.stet -o tmp/million_closed
tmp/million_closed all
