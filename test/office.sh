#!/bin/sh
# Runs the office's whole load through the built package, with and without AVX-512. The digests are
# those that it printed before it was tuned.
set -eu

folder=$(mktemp -d)
trap 'rm -rf "$folder"' EXIT

for option in "" --no-avx512; do
  stet build bench/office.stet $option -o "$folder/office"
  "$folder/office" > "$folder/digests"
  diff - "$folder/digests" <<END
10000 bookings on 24 by 24: 98ae8e9e3ef6f3c7
500 bookings on 100 by 100: a0cdf32c3a647e5b
END
done
