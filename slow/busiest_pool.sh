#!/bin/sh
# Runs test/largest_pool.py with all 100 hotels sending carts and counting. It needs an empty
# database. After `stet build`, run it from the project's top:
#
#     DATA=$(mktemp -d) kit/bin/with-database slow/busiest_pool.sh
set -e
top=$PWD
cd "$(mktemp -d)"
BUSY_HOTELS=100 PORT=${PORT:-8080} PROGRAM=$top/tmp/main exec "$top/test/largest_pool.py"
