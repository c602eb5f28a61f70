#!/bin/sh
set -e

# The benchmarks are built here, so that what's timed is fully optimized, as a user's program would be.
stet build bench/pages.stet -o tmp/pages
tmp/pages 0 12
stet build bench/full_screen.stet -o tmp/full_screen
tmp/full_screen
