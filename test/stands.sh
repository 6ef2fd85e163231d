#!/bin/sh
# Checks that water which stands still for days doesn't slow the built package down.
set -eu

folder=$(mktemp -d)
trap 'rm -rf "$folder"' EXIT

stet build bench/stands.stet -o "$folder/stands"
"$folder/stands"
