#!/bin/sh
# Checks that small mirror images have about the same mean yield. slow/mirror.sh tries larger ones.
set -eu
. "$(dirname "$0")/mirror_helpers.sh"

storm='--mist 1000 --seeds 1000'
expect_within 3.5 'size 3 1' 'gutter 0 1.5' 'gutter 1.5 3' --seconds 5 $storm
expect_within 3.5 'size 4 4\nslope 30' 'gutter 0 2' 'gutter 2 4' --seconds 4 $storm
