#!/bin/sh
# Checks the rounding errors of a map with 1,500 gauges.
set -e
folder=$(mktemp -d)
trap 'rm -rf "$folder"' EXIT
stet build bench/crowded.stet -o "$folder/bench"
"$folder/bench"
