#!/bin/sh
# Runs bench/costs.stet as a plain build, which is what its limits were measured on. A .stet script
# in this folder would get a development build, whose ratios are different.
set -eu

work=$(mktemp -d)
trap 'rm -rf "$work"' EXIT

stet build bench/costs.stet -o "$work/costs"
"$work/costs"
