#!/bin/sh
# Checks that the built package closes and reopens many canals in seconds at most.
set -eu

folder=$(mktemp -d)
trap 'rm -rf "$folder"' EXIT

stet build bench/storms.stet -o "$folder/storms"
"$folder/storms"
