#!/bin/sh
set -e

stet build bench/windows.stet -o tmp/windows
tmp/windows 0 12
