#!/bin/sh
set -e

stet build bench/pages.stet -o tmp/pages
tmp/pages 0 12
