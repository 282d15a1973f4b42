#!/bin/sh
# Checks that mirror images average within 1.5 points of each other over seeds 1 to 200.
# It takes minutes, so the gate doesn't run it: PROGRAM=$PWD/tmp/main slow/mirror.sh
set -eu

work=$(mktemp -d)
trap 'rm -rf "$work"' EXIT
cd "$work"

printf 'size 24 24\nmesh 2 0.4\ngutter 0 12\n' > left.txt
printf 'size 24 24\nmesh 2 0.4\ngutter 12 24\n' > right.txt
seq 1 200 | xargs -P 4 -I SEED \
  "$PROGRAM" left.txt right.txt --out SEED --no-frames --seconds 60 --seed SEED > /dev/null

mean_yield() {
  awk -F, '$1 == 60 { total += 100 * $6 / $2; runs++ } END { print total / runs }' ./*/"$1"/yield.csv
}

left=$(mean_yield left)
right=$(mean_yield right)
echo "left $left%, right $right%"
awk -v left="$left" -v right="$right" 'BEGIN { exit !(left - right <= 1.5 && right - left <= 1.5) }'
