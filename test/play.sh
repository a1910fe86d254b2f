#!/bin/sh
# Runs bench/play on packed chunks and on plain arrays, and compares the checksums.
set -e
stet build bench/play/main.stet -o tmp/play
tmp/play audit > tmp/packed.txt
tmp/play audit plain > tmp/plain.txt
diff tmp/packed.txt tmp/plain.txt
