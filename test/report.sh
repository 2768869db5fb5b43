#!/bin/sh
# Reports on ten years of a full-size district in an optimized build, and checks the answers.
set -e
folder=$(mktemp -d)
trap 'rm -rf "$folder"' EXIT
stet build bench/report.stet -o "$folder/bench"
"$folder/bench"
