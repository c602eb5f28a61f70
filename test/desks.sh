#!/bin/sh
set -e

stet build bench/desks.stet -o tmp/desks
tmp/desks 0 16
