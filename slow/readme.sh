#!/bin/sh
# Runs README.md's first example as it's shown there, and checks what it prints.
set -e
package=$PWD
folder=$(mktemp -d)
trap 'rm -rf "$folder"' EXIT

first_block() {
  awk -v fence='```'"$1" 'inside && /^```/ { exit } inside; $0 == fence { inside = 1 }' \
    "$package/README.md"
}

cd "$folder"
ln -s "$package" rainfall
eval "$(first_block sh)"
first_block stet > src/main.stet
stet run > printed
first_block text | diff - printed
