#!/bin/sh
# Checks patchy rain on basins of one cell against the plain version.
set -e
folder=$(mktemp -d)
trap 'rm -rf "$folder"' EXIT
stet build bench/patchy.stet -o "$folder/bench"
"$folder/bench" 12
