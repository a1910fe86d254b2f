#!/bin/sh
# Fails if the package's proofs assume anything of its code, such as that a function returns.
# stet only mentions that in its report, and passes. This is quick once the package is proved.
set -e
mkdir -p tmp
stet prove --thorough > tmp/proved.txt 2>&1 || { cat tmp/proved.txt; exit 1; }
grep '^Proved' tmp/proved.txt
if grep '^Assumed' tmp/proved.txt; then exit 1; fi
