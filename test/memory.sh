#!/bin/sh
# The memory that a split and its check take mustn't grow faster than their matrices do.
set -eu

out=$(mktemp -d)
trap 'rm -rf "$out"' EXIT
stet build checks/memory.stet -o "$out/memory"
"$out/memory"
