#!/bin/sh
set -e

stet build bench/boards.stet -o tmp/boards
tmp/boards 0 24
