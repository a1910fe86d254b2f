#!/bin/sh
# Fails if a program that holds fresh chunks peaks at over a tenth more than they report.
set -e
stet build bench/memory/main.stet -o tmp/memory

# Takes a way to make them, and the numbers of materials and of chunks.
check() {
  reported=$(env time -f %M -o tmp/memory_$1.txt tmp/memory $1 $2 $3)
  peak=$((1024 * $(cat tmp/memory_$1.txt)))
  echo "$3 $1 chunks of $2 materials: $reported bytes reported, and a peak of $peak"
  test $((10 * peak)) -le $((11 * reported))
}

# Both ends of every width, and its middle. There are enough chunks to dwarf the program itself.
check_widths() {
  for bits in $(seq 16); do
    most=$((1 << bits))
    for materials in $(printf '%s\n' $((most / 2 + 1)) $((3 * most / 4 + 1)) $most | uniq); do
      check $1 $materials $((100000000 / (8192 * bits + 16 * materials)))
    done
  done
}

for way in generated loaded each_saved; do
  for materials in 32769 4200 4097 1025; do check $way $materials 1000; done
done

check_widths generated &
check_widths loaded
wait $!
