#!/bin/sh
# Runs a full-size district through an optimized build, and checks it against the plain version.
set -e
folder=$(mktemp -d)
trap 'rm -rf "$folder"' EXIT
stet build bench/main.stet -o "$folder/bench"
"$folder/bench"
