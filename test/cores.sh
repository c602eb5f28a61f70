#!/bin/sh
set -e

# A test's parallel loops run in order, so only a built program can show this.
stet build bench/cores.stet -o tmp/cores
STET_CORES=1 tmp/cores > tmp/one_core.txt
test -s tmp/one_core.txt
for cores in 2 3 8; do
  STET_CORES=$cores tmp/cores > tmp/more_cores.txt
  diff tmp/one_core.txt tmp/more_cores.txt
done
