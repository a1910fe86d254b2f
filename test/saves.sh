#!/bin/sh
# Saves and loads a whole world, and fails if it changes, or if any of it takes too long.
set -e
stet build bench/saves/main.stet -o tmp/saves
tmp/saves
