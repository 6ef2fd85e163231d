#!/bin/sh
# Checks that closer readings don't slow the built package down out of all proportion.
set -eu

folder=$(mktemp -d)
trap 'rm -rf "$folder"' EXIT

stet build bench/readings.stet -o "$folder/readings"
"$folder/readings"
