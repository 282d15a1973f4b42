#!/bin/sh
# Runs the built program, $PROGRAM, in an empty folder.
set -eu
. "$(dirname "$0")/helpers.sh"

printf 'size 48 32\n' > glass.txt
"$PROGRAM" glass.txt --out out --fps 1 > comparison
grep -q '^glass .*%$' comparison

# There's a row for each second, each adds up, and some water has reached the gutter by the last.
expect_adds_up glass
awk -F, 'END { exit NR != 21 || $6 == 0 }' out/glass/yield.csv

[ "$(ls out/glass/frame-*.ppm | wc -l)" -eq 20 ]
[ "$(wc -c < out/glass/frame-000020.ppm)" -eq $((15 + 800 * 600 * 3)) ]
