#!/bin/sh
# README.md's first example runs as it's shown there, and prints what it says.
set -eu

package=$PWD
project=$(mktemp -d)
trap 'rm -rf "$project"' EXIT
cd "$project"
cp "$package/package.stet" .

# Prints README.md's first fenced block in this language.
first_block() {
  awk -v language="$1" 'inside && $0 == "```" { exit } inside; $0 == "```" language { inside = 1 }' \
    "$package/README.md"
}

stet add "$package" local/thresholds
first_block stet > main.stet
stet run main.stet > output
first_block text | diff - output
