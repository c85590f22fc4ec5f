#!/bin/sh
# The tallies of large representations have to be those that are known for their groups.
. checks/setup.sh

build tallies
"$out/tallies"
