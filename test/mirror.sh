#!/bin/sh
# Checks that small mirror images have about the same mean yield. slow/mirror.sh tries larger ones.
set -eu
. "$(dirname "$0")/helpers.sh"

storm='--mist 1000 --seeds 1000'
expect_within 3.5 'size 3 1' 'gutter 0 1.5' 'gutter 1.5 3' --seconds 5 $storm
expect_within 3.5 'size 4 4\nslope 30' 'gutter 0 2' 'gutter 2 4' --seconds 4 $storm

# These have a thread, a line, a stripe or an edge that can't be centered on whole cells.
expect_within 3.5 'size 4 4\nmesh 2 0.5' 'gutter 0 2' 'gutter 2 4' --seconds 2 $storm
expect_within 1.5 'size 4 4\nrepel all' \
  'gutter 0 1.5\nattract line 1.5 0 1.5 4 0.3' 'gutter 2.5 4\nattract line 2.5 0 2.5 4 0.3' \
  --seconds 2 $storm
for patch in 'stripes 4 0.3' 'polygon 0 2 4 2 2 4'; do
  expect_within 3.5 "size 4 4\nrepel all\nattract $patch" 'gutter 0 2' 'gutter 2 4' \
    --seconds 2 $storm
done

# These widths end partway through a column of flaws.
expect_within 3.5 'size 3.4 1' 'gutter 0 1.7' 'gutter 1.7 3.4' --seconds 5 $storm
expect_within 3.5 'size 2.5 2' 'gutter 0 1.2' 'gutter 1.3 2.5' --seconds 5 $storm
