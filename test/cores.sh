#!/bin/sh
# Runs optimized code on several counts of cores. Arithmetic has to be exact on each, and a seed has
# to give the same split and tally on all of them.
. checks/setup.sh

build arithmetic
build fingerprints

for cores in 1 2 3 4 7; do
  STET_CORES=$cores "$out/arithmetic" $cores 8
  STET_CORES=$cores "$out/fingerprints" > "$out/on-$cores"
  diff "$out/on-1" "$out/on-$cores"
done

test "$(wc -l < "$out/on-1")" -eq 24
