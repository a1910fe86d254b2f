#!/bin/sh
# Saves and loads a whole world, and fails if it changes, or if colliding identifiers slow a load.
set -e
stet build bench/saves/main.stet -o tmp/saves
tmp/saves
