#!/bin/sh
# Checks the district that comes nearest to the tolerance against the plain version.
set -e
folder=$(mktemp -d)
trap 'rm -rf "$folder"' EXIT
stet build bench/patchy.stet -o "$folder/bench"
"$folder/bench" 12
