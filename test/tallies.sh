#!/bin/sh
# The tallies of large representations have to be those that are known for their groups.
set -eu

out=$(mktemp -d)
trap 'rm -rf "$out"' EXIT
stet build checks/tallies.stet -o "$out/tallies"
"$out/tallies"
