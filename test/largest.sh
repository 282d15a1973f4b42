#!/bin/sh
# Runs the built program at the ends of its ranges, and checks that the water still adds up.
set -eu
. "$(dirname "$0")/helpers.sh"

# The largest surface, in the largest frame.
printf 'size 500 500\nrepel all\nattract dots 5 1\n' > large.txt
"$PROGRAM" large.txt --out out --seconds 1 --mist 10 --fps 1 --pixels 4096
expect_adds_up large
[ "$(wc -c < out/large/frame-000001.ppm)" -eq $((17 + 3640 * 4096 * 3)) ]

# The longest run in the thickest mist. On the level, one drop grows far wider than the surface.
printf 'size 2 2\nslope 0\n' > level.txt
printf 'size 1 3\nmesh 0.2 0.1\n' > fine.txt
"$PROGRAM" level.txt fine.txt --out out --seconds 3600 --mist 1000 --drying 0 --skip 3599 --fps 1
expect_adds_up level
expect_adds_up fine
tail -n 1 out/level/yield.csv | grep -q ',0,0,0,1$'

# The smallest view of the largest surface, in slow motion and the largest frame.
cp out/large/yield.csv whole.csv
"$PROGRAM" large.txt --out out --seconds 1 --mist 10 --fps 1 --slow 2 --pixels 4096 \
  --view 1x1 --at 500,499
cmp whole.csv out/large/yield.csv
[ "$(wc -c < out/large/frame-000002.ppm)" -eq $((17 + 4096 * 4096 * 3)) ]

# The slowest film, at the end of the longest run, where the followed drop leaves in the last tick.
cp out/fine/yield.csv whole.csv
"$PROGRAM" level.txt fine.txt --out out --seconds 3600 --mist 1000 --drying 0 --skip 3597 --fps 10 \
  --slow 32 --view 1x1 --follow --pixels 32 > printed
cmp whole.csv out/fine/yield.csv
[ "$(ls out/fine/frame-*.ppm | wc -l)" -eq 960 ]
grep -q '^fine: drop of 3,633 nl collected at 3600.00 s$' printed
[ "$(tail -n 1 printed)" = 'level: no drop collected' ]

# The most seeds, ending on the largest. The files are the first seed's, and the row adds up.
printf 'size 4 4\ngutter 0 3\n' > small.txt
storm='small.txt --seconds 2 --mist 1000 --no-frames --seed 9223372036854774808'
"$PROGRAM" $storm --out alone
"$PROGRAM" $storm --out out --seeds 1000 > printed
cmp alone/small/yield.csv out/small/yield.csv
grep -q '^Each row is the mean of seeds 9223372036854774808 to 9223372036854775807\.' printed
tr -d , < printed | awk 'NR == 2 { ok = $2 == $3 + $4 + $5 + $6 && $6 > 0 } END { exit !ok }'

# A count that's refused doesn't even make the folder.
status=0
"$PROGRAM" small.txt --out refused --seeds 1001 || status=$?
[ "$status" -eq 2 ]
[ ! -e refused ]
