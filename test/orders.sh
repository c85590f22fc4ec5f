#!/bin/sh
# A reduction mustn't take much longer in one order of rows or columns than in another.
set -eu

out=$(mktemp -d)
trap 'rm -rf "$out"' EXIT
stet build checks/orders.stet -o "$out/orders"
STET_CORES=1 "$out/orders"
