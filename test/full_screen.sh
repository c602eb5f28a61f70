#!/bin/sh
set -e

# The benchmark is built here, so that what's timed is fully optimized, as a user's program would be.
stet build bench/full_screen.stet -o tmp/full_screen
tmp/full_screen
