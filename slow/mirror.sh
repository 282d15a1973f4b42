#!/bin/sh
# Checks that mirror images have about the same mean yield, over many seeds.
# It takes minutes, so the gate doesn't run it: PROGRAM=$PWD/tmp/main slow/mirror.sh
set -eu
. "$(dirname "$0")/../test/helpers.sh"

work=$(mktemp -d)
trap 'rm -rf "$work"' EXIT
cd "$work"

gentle='size 8 8\nslope 5'
expect_within 3.5 "$gentle" 'gutter 0 4' 'gutter 4 8' --seconds 10 --mist 1000 --seeds 1000
expect_within 3.5 "$gentle" 'gutter 0 4' 'gutter 4 8' --seconds 120 --seeds 1000
expect_within 1.5 'size 24 24\nmesh 2 0.4' 'gutter 0 12' 'gutter 12 24' --seconds 60 --seeds 200
