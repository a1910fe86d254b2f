#!/bin/sh
# Fails if a program that holds fresh chunks peaks at over a tenth more than they report.
set -e
stet build bench/memory/main.stet -o tmp/memory

# Takes the numbers of materials and of chunks.
check() {
  for way in generated loaded; do
    reported=$(env time -f %M -o tmp/memory_peak.txt tmp/memory $way $1 $2)
    peak=$((1024 * $(cat tmp/memory_peak.txt)))
    echo "$2 $way chunks of $1 materials: $reported bytes reported, and a peak of $peak"
    test $((10 * peak)) -le $((11 * reported))
  done
}

for materials in 32769 4097 1025; do check $materials 1000; done

# Both ends of every width, and its middle. There are enough chunks to dwarf the program itself.
for bits in $(seq 16); do
  most=$((1 << bits))
  for materials in $(printf '%s\n' $((most / 2 + 1)) $((3 * most / 4 + 1)) $most | uniq); do
    check $materials $((100000000 / (8192 * bits + 16 * materials)))
  done
done
