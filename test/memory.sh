#!/bin/sh
# Fails if a program that holds fresh chunks peaks at over a tenth more than they report.
set -e
stet build bench/memory/main.stet -o tmp/memory

# Takes the numbers of materials and of chunks.
check() {
  for way in generated loaded; do
    reported=$(env time -f %M -o tmp/memory_peak.txt tmp/memory $way $1 $2)
    peak=$((1024 * $(cat tmp/memory_peak.txt)))
    echo "$2 $way chunks of $1 materials: $reported bytes reported, and a peak of $peak"
    test $((10 * peak)) -le $((11 * reported))
  done
}

for materials in 32769 4097 1025; do check $materials 1000; done
