#!/bin/sh
# Fails if holding 100,000 chunks of one material takes 100 MiB, however they got that way.
set -e
stet build bench/sky/main.stet -o tmp/sky
for way in generated filled compacted; do
  env time -f %M -o tmp/sky_peak.txt tmp/sky $way
  echo "$way: a peak of $(cat tmp/sky_peak.txt) KiB"
  test "$(cat tmp/sky_peak.txt)" -lt 102400
done
