#!/bin/sh
# Runs each example in README.md as a new user would, and compares it with the output that's shown.
set -eu

package=$(pwd)
folder=$(mktemp -d)
trap 'rm -rf "$folder"' EXIT
cd "$folder"

awk '
  /^```stet$/ { file = "example" ++count ".stet"; next }
  /^```text$/ { file = "example" count ".txt"; next }
  /^```$/ { file = "" }
  file { print > file }
' "$package/README.md"

cp "$package/package.stet" .
stet add "$package" venice/canals
for example in example*.stet; do
  stet run "$example" > printed
  diff "${example%.stet}.txt" printed
done
