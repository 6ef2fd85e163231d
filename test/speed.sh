#!/bin/sh
# Runs the benchmarks that judge their own results on the built package. Each one's heading says
# what it checks.
set -eu

folder=$(mktemp -d)
trap 'rm -rf "$folder"' EXIT

status=0
for name in filling jobs readings stands storms; do
  stet build "bench/$name.stet" -o "$folder/$name"
  "$folder/$name" || { echo "bench/$name.stet failed" >&2; status=1; }
done

exit $status
