#!/bin/sh
# A reduction mustn't take much longer in one order of rows or columns than in another.
. checks/setup.sh

build orders
STET_CORES=1 "$out/orders"
