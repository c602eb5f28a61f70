#!/bin/sh
set -e

# Screens of several strips are too slow for a test's unoptimized code.
stet build bench/collages.stet -o tmp/collages
tmp/collages 0 100
