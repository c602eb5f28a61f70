#!/bin/sh
set -e

stet build bench/series_length.stet -o tmp/series_length
tmp/series_length
