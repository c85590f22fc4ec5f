#!/bin/sh
# A chain of small pieces mustn't take much longer to split than its transposes do.
. checks/setup.sh

build chains

for field in gf7 gf11 gf13; do
  (STET_CORES=1 "$out/chains" $field && touch "$out/$field") &
done

wait
test -e "$out/gf7" -a -e "$out/gf11" -a -e "$out/gf13"
