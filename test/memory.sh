#!/bin/sh
# The memory that a split and its check take mustn't grow faster than their matrices do.
. checks/setup.sh

build memory
"$out/memory"
