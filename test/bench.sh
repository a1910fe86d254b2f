#!/bin/sh
# Runs bench/main.stet, which fails if a world of 4,096 chunks ever disagrees with a plain array.
set -e
stet build bench/main.stet -o tmp/bench
tmp/bench
