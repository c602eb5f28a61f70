#!/bin/sh
set -e

stet build bench/forgeries.stet -o tmp/forgeries
tmp/forgeries 0 70
