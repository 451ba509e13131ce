#!/bin/sh
# Runs each example in README.md as a user's program, and compares what it prints with the block
# that follows it.
set -eu

package=$PWD
work=$(mktemp -d)
trap 'rm -rf "$work"' EXIT
cd "$work"

awk '
  /^```stet$/ { file = "example" ++count ".stet"; next }
  /^```$/     { file = file ? "" : "example" count ".expected"; next }
  file        { print > file }
' "$package/README.md"

cp "$package/package.stet" .
stet add "$package" local/widen
for example in example*.stet; do
  stet run "$example" > printed
  diff "${example%.stet}.expected" printed
done
