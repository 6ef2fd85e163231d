#!/bin/sh
# Fills in the longest tables that are allowed with the built package, and plans by them.
set -eu

folder=$(mktemp -d)
trap 'rm -rf "$folder"' EXIT

stet build bench/filling.stet -o "$folder/filling"
"$folder/filling"
