#!/bin/sh
# Checks that the built package plans six stops in Venice in what feels like an instant.
set -eu

folder=$(mktemp -d)
trap 'rm -rf "$folder"' EXIT

stet build bench/jobs.stet -o "$folder/jobs"
"$folder/jobs"
